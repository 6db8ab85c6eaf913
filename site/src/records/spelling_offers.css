.offers { --gap: 0.6rem }
.offer { display: grid; gap: 0.2rem; padding-top: 0.6rem; border-top: 1px solid var(--border); overflow-wrap: anywhere }
