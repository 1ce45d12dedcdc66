.offer-note { display: block; white-space: normal; font-weight: 400; color: var(--muted-foreground) }
