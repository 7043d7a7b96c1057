.first-steps { display: grid; gap: 0.75rem; padding: 1.5rem 1.5rem 1.5rem 3rem; font-size: 1.1rem }
.first-steps li::marker { color: var(--primary-text); font-weight: 700 }
.first-steps .done { color: var(--muted-foreground) }
.first-steps .done::marker { content: "✓  "; color: var(--success) }
