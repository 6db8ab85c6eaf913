.signatures { display: grid; grid-template-columns: repeat(auto-fit, minmax(min(14rem, 45%), 1fr)); gap: 1rem }
.signature { overflow: hidden; padding: 0 0 0.9rem }

/* It's painted like the route board in a matatu's windscreen. */
.route-board { padding: 0.6rem 1rem; background: var(--stripe); color: var(--on-stripe) }
.route-board h3 { margin: 0; font: 800 1.05rem var(--font-sans); letter-spacing: 0.08em; text-transform: uppercase; overflow-wrap: anywhere }
.route-board small { color: inherit }

.marker { display: grid; padding: 0.7rem 1rem 0 }
.marker .word { font-size: 1.3rem; line-height: 1.25 }
.marker .badge { justify-self: start; margin-top: 0.2rem }
