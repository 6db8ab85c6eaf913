.next-interview {
  display: grid;
  grid-template-columns: repeat(auto-fit, minmax(min(20rem, 100%), 1fr));
  gap: 2rem 3.5rem;
  align-items: center;
  max-width: 60rem;
  margin-inline: auto;
}

.method { display: grid; gap: 1.25rem; padding: 0; list-style: none; counter-reset: step }
.method li { position: relative; padding-left: 3.25rem; color: var(--muted-foreground) }
.method strong { display: block; color: var(--foreground); font: 700 1.2rem var(--font-heading) }

.method li::before {
  counter-increment: step;
  content: counter(step);
  position: absolute;
  left: 0;
  width: 2.25rem;
  border-radius: 50% 50% 50% 0.25rem;
  background: var(--stripe);
  color: var(--on-stripe);
  font: 700 1.1rem / 2.25rem var(--font-heading);
  text-align: center;
}

.pad { display: grid; grid-template-columns: minmax(0, 1fr) 25rem; gap: 1.5rem; align-items: start }
.sheet-of-paper { border-top: 4px solid var(--primary) }

@media (width < 56rem) {
  .pad { grid-template-columns: minmax(0, 1fr) }
}
