.merge-dialog { width: 36rem; overflow-wrap: anywhere }
h3 { margin: 0 0 0.25rem; font-size: 1rem }
.sides { display: grid; grid-template-columns: auto 1fr; gap: 0.25rem 1rem; margin: 0 }
.sides dd { margin: 0 }
.change { font: italic 1.05rem var(--font-heading); color: var(--ink) }
.garment-flag { display: flex; flex-wrap: wrap; align-items: baseline; column-gap: 0.4rem }
