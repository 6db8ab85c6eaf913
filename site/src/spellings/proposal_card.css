.proposal { --gap: 0.6rem; margin: 0; text-align: center }
.face-off { display: grid; grid-template-columns: 1fr auto 1fr; gap: 1rem; align-items: center }
.spelling { display: grid }
.spelling .word { font-size: 1.6rem }
.alike { width: 2.25rem; border-radius: 50%; background: var(--stripe); color: var(--on-stripe); font: 700 1.3rem / 2.25rem var(--font-sans) }
.reason { max-width: none; margin: 0 }
.choices { justify-content: center }
.choices button { max-width: 100%; height: auto; white-space: normal; overflow-wrap: anywhere }
.likely { background: var(--selected); color: var(--primary-text); font-weight: 600 }

@media (width < 30rem) {
  .likely { flex-basis: 100% }
}
