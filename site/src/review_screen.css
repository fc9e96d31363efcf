.workbench { display: grid; gap: 1.25rem; align-items: start }
.remarks { font: italic 1.1rem var(--font-heading); color: var(--ink); white-space: pre-line; overflow-wrap: anywhere }
