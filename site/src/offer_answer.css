.offer { --gap: 0.5rem; margin-block: 0.25rem; padding: 0.75rem; border-radius: var(--radius); background: color-mix(in srgb, var(--primary) 8%, var(--card)) }
address { font-style: normal; white-space: pre-line }
