.equation {
  padding: 0.8rem;
  border-radius: var(--radius);
  background: var(--muted);
  font: 1.2rem var(--font-heading);
  text-align: center;
}
