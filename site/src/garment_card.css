.garment { --gap: 0.4rem; padding: 0.75rem 0.9rem; border: 1px dashed var(--input); border-radius: var(--radius); background: var(--paper); break-inside: avoid }
.flagged { border: 1.5px solid var(--pencil) }
.struck-out { background: var(--muted); color: var(--muted-foreground) }
.struck-out h3 { text-decoration: line-through 1.5px var(--pencil) }
h3 { flex: 1; margin: 0; font-size: 1rem; overflow-wrap: anywhere }
.cut-from { display: grid; grid-template-columns: 1fr auto; gap: 0.1rem 1rem; margin: 0; font-size: 0.9rem }
dd { margin: 0; text-align: right; font: italic 1rem var(--font-heading); color: var(--ink) }
.flag { font: italic 1.05rem var(--font-heading); color: var(--pencil) }
.prompt { flex-basis: 100% }
.flag span { white-space: nowrap }
