.results { display: grid; grid-template-columns: minmax(0, 1fr); gap: 2.25rem }
.part { display: grid; grid-template-columns: minmax(0, 1fr); gap: 1rem; align-content: start }
.part h2 { font: 700 1.25rem var(--font-heading) }
.part p { margin-top: 0.3rem }
