figure { display: grid; margin: 0; color: var(--muted-foreground); font-size: 0.8rem }
figcaption { --gap: 0.25rem 1.25rem; margin: 0 }
.axis { text-align: center }

.legend::before { content: ""; display: inline-block; width: 1.2rem; margin-right: 0.4rem; vertical-align: middle }
.legend.known::before { border-top: 3px solid var(--chart-1) }
.legend.forecast::before { border-top: 3px dotted var(--chart-1) }
.legend.added::before { width: 0.7rem; height: 0.7rem; background: var(--stripe) }

.plot { position: relative; height: 17rem; margin: 1.5rem 0.5rem 1.75rem 1.75rem }
.level { position: absolute; width: 100%; border-top: 1px solid var(--border) }
.level span { position: absolute; right: calc(100% + 0.5rem); translate: 0 -50% }
.tick { position: absolute; top: calc(100% + 0.3rem); translate: -50% }

/* It's flipped so that more words are higher up. */
svg { position: absolute; width: 100%; height: 100%; overflow: visible; scale: 1 -1 }
polyline { fill: none; stroke: var(--chart-1); stroke-width: 3; stroke-linecap: round; stroke-linejoin: round; vector-effect: non-scaling-stroke }
polyline.forecast { stroke-dasharray: 0.1 7 }
.area { fill: var(--chart-1); opacity: 0.1 }
rect.added { fill: var(--stripe) }

.tips { position: absolute; display: flex; height: 100% }
.tips span { flex: 1 }
.tips span:hover { background: color-mix(in oklab, var(--foreground) 8%, transparent) }
