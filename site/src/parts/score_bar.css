.score-bar { display: flex; align-items: center; gap: 0.6rem; min-width: 6.5rem }
.score { font-weight: 600; font-variant-numeric: tabular-nums }
.track { flex: 1; height: 0.6rem; border-radius: 1rem; background: var(--secondary) }
.fill { display: block; height: 100%; border-radius: inherit; background: var(--primary); transition: width 0.3s }
