.counts { display: flex; flex-wrap: wrap; gap: 0.5rem; margin: 0; padding: 0; list-style: none }
.counts li { padding: 0.35rem 0.75rem; border-radius: var(--radius); background: var(--secondary) }
.counts strong { font-size: 1.15rem }

.different, .deleted { --gap: 0.6rem }
.choice { --column-width: 11rem; padding: 0.75rem; border: 1px solid var(--border); border-radius: var(--radius) }
.version { display: grid; align-content: start; overflow-wrap: anywhere }

/* The buttons stay in reach, however long the lists are. */
.scrolls { max-height: calc(100dvh - 12rem); overflow-y: auto; margin-inline: -0.25rem; padding: 0.25rem }
