.entry { --gap: 0.9rem; border-radius: var(--radius); transition: background 0.15s, box-shadow 0.15s }

/* The whole pad changes color, since it's easy to forget to switch back. */
.prompting { background: var(--warning-soft); box-shadow: 0 0 0 0.5rem var(--warning-soft), 0 0 0 0.65rem var(--stripe) }
.prompting [aria-pressed="true"] { background: var(--stripe); color: var(--on-stripe) }

/* Both hints take the same room, so that the tiles don't move when the switch is pressed. */
small { flex: 1 1 21rem }

/* It keeps to one line if it can, so that the tiles don't move from one word to the next. */
.latest { display: flex; align-items: baseline; gap: 0.5rem; min-height: 1.75rem; margin-block: -0.4rem; line-height: 1.6rem }
.latest > .muted:first-child { flex: none }
.latest .word { font-size: 1.2rem; line-height: 1 }
.latest small { flex: 1 1 0; min-width: 0; overflow-x: clip; line-height: 1; text-overflow: ellipsis; white-space: nowrap }

.typing { display: grid; grid-template-columns: minmax(0, 1fr) auto; gap: 0.5rem; max-width: none }
.typing :global(input) { width: 100%; height: 3.1rem; background: var(--card); font: 1.25rem var(--font-heading) }
.typing button { height: 3.1rem; padding-inline: 1.4rem }

.tiles { display: grid; grid-template-columns: repeat(auto-fill, minmax(min(7rem, 30%), 1fr)); gap: 0.6rem }

.tile {
  position: relative;
  display: grid;
  place-content: center;
  min-height: 3.3rem;
  padding: 0.25rem 0.4rem;
  border: 1px solid var(--border);
  border-radius: var(--radius);
  background: var(--card);
  box-shadow: 0 2px 0 var(--accent);
  font-size: 1.05rem;
  text-align: center;
  touch-action: manipulation;
}

.tile:hover { border-color: var(--primary) }
.tile:active { translate: 0 2px; box-shadow: none }
.tile.heard { border-color: var(--primary); background: var(--selected); color: var(--primary-text) }
.tile.prompted { border-color: var(--stripe); background: var(--warning-soft); color: var(--warning) }

.order {
  position: absolute;
  inset: -0.45rem -0.3rem auto auto;
  min-width: 1.4rem;
  border-radius: 1rem;
  background: var(--primary);
  color: var(--primary-foreground);
  font: 700 0.75rem / 1.4rem var(--font-sans);
}

.prompted .order { background: var(--stripe); color: var(--on-stripe) }
