.cut-dialog { width: 38rem }
.choices { columns: 14rem; column-gap: 2rem }
.choices label { display: flex; align-items: center; gap: 0.5rem; width: 100%; padding-block: 0.3rem; border-bottom: 1px solid var(--rule); font-weight: 400; break-inside: avoid }
.choices label:has(:disabled) { opacity: 0.55 }
i { margin-left: auto; white-space: nowrap; font: italic 1rem var(--font-heading); color: var(--ink) }
