figure { display: grid; gap: 0.75rem; margin: 0 }
figcaption { --gap: 0.25rem 1.25rem; color: var(--muted-foreground); font-size: 0.875rem }
.scroller { position: relative; overflow-x: auto }
.summers { display: flex; margin: 0; padding: 1.5rem 0 0; list-style: none; font-variant-numeric: tabular-nums }
li { display: flex; flex: 1 0 2.6rem; flex-direction: column; align-items: center; gap: 0.25rem; margin: 0 }
.own .label { font-weight: 600 }
.label { font-size: 0.875rem }

.bar { position: relative; display: flex; flex-direction: column; align-items: center; justify-content: flex-end; width: 100%; height: 12rem; border-bottom: 1px solid var(--border) }
.bar > * { flex: none; width: min(70%, 4rem); text-align: center }
.bar > .dug { z-index: 1; width: auto; margin-bottom: 2px; padding-inline: 0.25rem; background: var(--background); line-height: 1.2; color: var(--muted-foreground); font-size: 0.8rem }
.sent { display: grid; place-content: center; background: var(--bloom); color: white; font-size: 0.75rem; font-weight: 600; line-height: 1 }
.replanted { background: var(--leaf) }
.dug + div { border-radius: 5px 5px 0 0 }
.dashed { border-top: 1.5px dashed color-mix(in srgb, var(--foreground) 60%, transparent) }
.bar > .keep { position: absolute; width: 100% }

.swatch { display: inline-block; width: 0.75rem; height: 0.75rem; margin-inline-end: 0.4rem; border-radius: 2px }
.swatch.dashed { width: 1.1rem; height: 0.35rem; border-radius: 0 }
