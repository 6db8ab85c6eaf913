.unreadable { display: grid; gap: 0.5rem }
p { max-width: none; margin: 0 }
.download { background: var(--card) }
