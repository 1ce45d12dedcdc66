h1, .story { overflow-wrap: anywhere }
.story { max-width: 42rem; white-space: pre-line }
.columns { --column-width: 24rem }
.stats { grid-template-columns: repeat(3, 1fr) }
