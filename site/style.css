@import "stet/look";

@palette { color: #0b6e5f; gray: warm }

:root {
  --font-heading: "Iowan Old Style", Charter, Georgia, "Noto Serif", "DejaVu Serif", serif;
  --font-size: 15px;
  --radius: 0.6rem;
  --background: light-dark(#fbf8f1, #171614);

  /* The yellow of the stripe on a matatu. On the pad, it marks whatever the interviewer suggested. */
  --stripe: #ffc524;
  --on-stripe: #2b2100;
}

.shell > header { border-bottom: 4px dashed var(--stripe); background: var(--card) }
.brand { font: 700 1.1rem var(--font-heading) }

/* On a tablet, the top bar has no room for the screens' icons. */
@media (48rem <= width < 60rem) {
  .shell > header nav svg { display: none }
}

.eyebrow {
  color: var(--primary-text);
  font-size: 0.8rem;
  font-weight: 700;
  letter-spacing: 0.06em;
  text-transform: uppercase;
  overflow-wrap: anywhere;
}

/* A Sheng word is set like a dictionary's headword, wherever it appears. */
.word { font-family: var(--font-heading); font-weight: 700; overflow-wrap: anywhere }

.score-cell { width: 32% }
td .word { overflow-wrap: normal }
