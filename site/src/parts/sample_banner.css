aside {
  display: flex;
  flex-wrap: wrap;
  align-items: center;
  gap: 0.4rem 0.6rem;
  padding: 0.5rem 0.5rem 0.5rem 0.9rem;
  border-radius: var(--radius);
  background: color-mix(in oklab, var(--stripe) 22%, var(--background));
  font-size: 0.9rem;
}

p { flex: 1 1 9rem; max-width: none; margin: 0 }
button { background: var(--card) }
