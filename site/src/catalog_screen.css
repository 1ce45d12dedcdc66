.tools { flex-wrap: nowrap }
.tools input { width: 13rem; min-width: 0 }
.tools a { flex: none }
.catalog { display: grid; gap: 1.25rem; grid-template-columns: repeat(auto-fill, minmax(min(14rem, 42vw), 1fr)); padding: 0; list-style: none }
.card { position: relative; display: flex; flex-direction: column; gap: 0.6rem; padding: 0.6rem 0.6rem 0.8rem; overflow-wrap: anywhere }
.card > :not(.plate) { margin-inline: 0.4rem }
.card:hover { border-color: var(--primary) }
.card a { color: inherit; text-decoration: none }
.card a::after { content: ""; position: absolute; inset: 0 }
.plate { aspect-ratio: 8 / 7 }
.outlook { margin-top: auto; color: var(--muted-foreground); line-height: 1.75rem }
.year { font-size: 1.25rem }

@media (width < 48rem) {
  .catalog { gap: 0.75rem }
  h2 { font-size: 1.05rem }
}
