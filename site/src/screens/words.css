.place-filter { justify-self: start; max-width: 100%; margin-bottom: -1rem }
