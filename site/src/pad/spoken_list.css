.spoken { display: flex; flex: 1; align-items: center; gap: 0.25rem; min-width: 0 }

.position {
  flex: none;
  width: 1.75rem;
  margin-right: 0.4rem;
  border-radius: 50%;
  background: var(--primary);
  color: var(--primary-foreground);
  font: 700 0.85rem / 1.75rem var(--font-sans);
  text-align: center;
}

.said { display: flex; flex: 1; flex-wrap: wrap; align-items: baseline; column-gap: 0.5rem; min-width: 0 }
.said .word { font-size: 1.2rem }
.said small { color: var(--muted-foreground) }

.prompted .position,
.prompted [aria-pressed="true"] { background: var(--stripe); color: var(--on-stripe) }

.repeat .position { background: var(--secondary); color: var(--muted-foreground) }
.repeat .word { color: var(--muted-foreground); font-weight: 400 }
