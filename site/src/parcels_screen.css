.parcels { display: grid; gap: 1rem; grid-template-columns: repeat(auto-fill, minmax(min(20rem, 100%), 1fr)); padding: 0; list-style: none }
.card { display: flex; flex-direction: column; break-inside: avoid; overflow-wrap: anywhere }
.held { display: block; font-weight: 600; white-space: normal }
.total { margin-top: auto }
address { font-style: normal; white-space: pre-line }

@media print {
  button, .parcels :global(button), .posted { display: none }
}
