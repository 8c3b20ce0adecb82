h2 { outline: none }
.steps { display: grid; grid-template-columns: repeat(5, 1fr); gap: 0.3rem; margin: 0; padding: 0; list-style: none }

.steps li {
  margin: 0;
  padding-top: 0.25rem;
  border-top: 4px solid var(--border);
  color: var(--muted-foreground);
  font-size: 0.78rem;
  white-space: nowrap;
}

.steps .done { border-color: color-mix(in srgb, var(--primary) 40%, transparent) }
.steps [aria-current="step"] { border-color: var(--primary); color: var(--primary-text); font-weight: 700 }
