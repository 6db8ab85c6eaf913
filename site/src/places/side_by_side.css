.sides { display: grid; grid-template-columns: minmax(0, 1fr) clamp(6rem, 16%, 10rem) minmax(0, 1fr); gap: 0.4rem; align-items: center }
.overlap > :nth-child(1) { text-align: end }
.sides > :nth-child(2) { text-align: center }
.overlap { font-size: 0.85rem }

.left { --side: var(--chart-1) }
.right { --side: light-dark(#c2410c, #fb923c) }

.sides > select { width: min(100%, 13rem); border: 2px solid var(--side); font-weight: 700 }
select.left { justify-self: end }

.gap { min-height: 2rem }
.star { color: var(--warning-mark) }

/* The padding leaves room for the figure beyond a bar of full length. */
.wing { --room: 6.5rem; display: flex; align-items: center; gap: 0.4rem }
.wing.left { flex-direction: row-reverse; padding-left: var(--room) }
.wing.right { padding-right: var(--room) }

.bar { flex: none; height: 1.15rem; border-radius: 0.25rem; background: var(--side); transition: width 0.3s }
.behind .bar { opacity: 0.35 }
.figure { font-size: 0.9rem; font-variant-numeric: tabular-nums; white-space: nowrap }

@media (width < 40rem) {
  .wing { --room: 2.1rem }
  .sides:has(select) { grid-template-columns: minmax(0, 1fr) auto minmax(0, 1fr) }
}
