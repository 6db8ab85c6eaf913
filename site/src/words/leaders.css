.leaders { display: grid; grid-template-columns: minmax(0, 2fr) minmax(0, 3fr); gap: 2rem 3.5rem }
.bubbles { display: grid; grid-template-columns: minmax(0, 1fr); gap: 1rem; align-content: center; justify-items: start }

.bubble {
  display: grid;
  justify-content: start;
  width: auto;
  min-width: 70%;
  padding: 1rem 1.6rem 1.2rem;
  border-radius: 1.75rem 1.75rem 1.75rem 0.25rem;
  background: var(--selected);
  color: var(--primary-text);
  text-align: start;
  transition: scale 0.15s;
}

.bubble:hover { scale: 1.02 }
.bubble .word { font-size: 2rem; line-height: 1.3 }
.bubble:nth-child(1) { min-width: 88%; background: var(--primary); color: var(--primary-foreground); rotate: -1.5deg }
.bubble:nth-child(1) .word { font-size: clamp(2.6rem, 4.6vw, 3.8rem) }

.bubble:nth-child(2) {
  justify-self: end;
  border-radius: 1.75rem 1.75rem 0.25rem;
  background: var(--stripe);
  color: var(--on-stripe);
  rotate: 1.5deg;
}

.bubble:nth-child(2) .word { font-size: 2.4rem }

.positions { display: grid; grid-template-columns: fit-content(9rem) repeat(6, minmax(0, 1fr)) }
.heads, .spread { display: grid; grid-column: 1 / -1; grid-template-columns: subgrid; align-items: center }
.heads { padding-bottom: 0.25rem; color: var(--muted-foreground); font-size: 0.8rem; text-align: center }
.spread { min-height: 2.6rem; border-top: 1px solid var(--border) }
.cell { display: grid; place-items: center; font-size: 0.8rem; font-weight: 600 }
.cell > * { grid-area: 1 / 1 }
.circle { aspect-ratio: 1; border-radius: 50%; background: color-mix(in oklab, var(--chart-1) 38%, var(--background)) }

@media (width < 56rem) {
  .leaders { grid-template-columns: minmax(0, 1fr) }
}
