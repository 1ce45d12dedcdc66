.orders { display: grid; gap: 1rem; padding: 0; list-style: none }
.card { display: grid; grid-template-columns: 7rem minmax(0, 1fr) 11rem; gap: 1.25rem; align-items: center; padding: 0.75rem; overflow-wrap: anywhere }
.card > .stack { --gap: 0.4rem }
h2 a { color: inherit; text-decoration: none }
h2 a:hover { text-decoration: underline }
h2 .muted { font-weight: 400 }
.estimate { display: grid; justify-items: center; text-align: center }
.estimate small { color: var(--muted-foreground) }
.year { font-size: 2.6rem; line-height: 1.15 }
.past small { white-space: normal; overflow-wrap: anywhere }

@media (width < 48rem) {
  .card { grid-template-columns: 5rem minmax(0, 1fr); gap: 0.75rem; align-items: start }
  .estimate { grid-column: 1 / -1; padding-top: 0.5rem; border-top: 1px solid var(--border) }
}
