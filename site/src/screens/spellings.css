.desk { display: grid; grid-template-columns: minmax(0, 3fr) minmax(0, 2fr); gap: 2rem 3.5rem }
.decisions { display: grid; gap: 2rem; align-content: start }
.proposals { display: grid; gap: 0.9rem; margin: 0; padding: 0; list-style: none }

@media (width < 56rem) {
  .desk { grid-template-columns: minmax(0, 1fr) }
}
