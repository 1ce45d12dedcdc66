.plots { display: grid; gap: 1rem; padding: 0; list-style: none }
.card { display: grid; grid-template-columns: minmax(0, 1fr) minmax(0, 1fr); gap: 0.5rem 2.5rem; align-items: center; padding: 0.75rem 1.25rem 0.75rem 0.75rem }
.card > small { grid-column: -2 }
.heading { display: grid; grid-template-columns: 4rem minmax(0, 1fr) auto; gap: 1rem; align-items: center; align-self: start; overflow-wrap: anywhere }
.figures span { white-space: nowrap }
h2 a { color: inherit; text-decoration: none }
h2 a:hover { text-decoration: underline }

@media (width < 56rem) {
  .card { grid-template-columns: minmax(0, 1fr); gap: 0.75rem; padding: 0.75rem }
}
