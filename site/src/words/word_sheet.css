.headword { color: var(--primary-text); font-size: 2.25rem }
.earned { font-weight: 600; font-variant-numeric: tabular-nums }
mark { padding-inline: 0.2rem; background: var(--selected); color: var(--primary-text); font-weight: 700 }
