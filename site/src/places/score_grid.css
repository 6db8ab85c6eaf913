.shade {
  display: block;
  margin: -0.3rem 0 -0.3rem -1.2rem;
  padding: 0.3rem 0.6rem;
  border-radius: 0.3rem;
  background: color-mix(in oklab, var(--chart-1) var(--strength), transparent);
}
