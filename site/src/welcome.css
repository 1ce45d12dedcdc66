.welcome { display: grid; grid-template-columns: minmax(0, 7fr) minmax(0, 5fr); min-height: 100dvh }
.introduction { display: flex; flex-direction: column; gap: 1rem; overflow: hidden; padding: 14vh 8% 0; background: var(--paper) }
h1 { margin: 0; font-size: clamp(2rem, 4.5vw, 3.75rem); line-height: 1.05 }
p { max-width: 32rem; font-size: 1.15rem }
.border { display: flex; align-items: end; justify-content: center; margin-top: auto; padding-top: 1rem }
.border > div { flex: 0 0 34%; margin-inline: -7% }
.border > div:nth-child(even) { flex-basis: 38% }
.border > div:nth-child(3) { z-index: 1; flex-basis: 50%; margin-inline: -13% }
.door { display: grid; align-content: center; padding: 1.5rem }

@media (width < 48rem) {
  .welcome { grid-template-columns: minmax(0, 1fr); align-content: start }
  .introduction { padding-top: 2rem }
  p { font-size: 1rem }
}
