.overview { display: grid; grid-template-columns: 19rem minmax(0, 1fr); gap: 1.25rem }
.prospects small { white-space: normal }
.columns { --gap: 2rem 3.5rem }

.summary {
  display: flex;
  flex-direction: column;
  gap: 0.5rem;
  padding: 1.5rem;
  border-radius: 1.75rem 1.75rem 1.75rem 0.25rem;
  background: var(--primary);
  color: var(--primary-foreground);
}

.summary h2 { font: 700 1.9rem / 1.15 var(--font-heading) }
.summary dl { display: block; margin: auto 0 0 }
.summary dl div { display: flex; align-items: baseline; justify-content: space-between; padding-block: 0.45rem; border-top: 1px solid color-mix(in oklab, currentColor 25%, transparent) }
.summary dt { color: inherit }
.summary dd { font: 700 1.3rem var(--font-sans) }

@media (width < 56rem) {
  .overview { grid-template-columns: minmax(0, 1fr) }
}
