.workbench { display: grid; gap: 1.25rem; align-items: start }
.remarks { font: italic 1.1rem var(--font-heading); color: var(--ink); white-space: pre-line; overflow-wrap: anywhere }
aside { min-width: 0; overflow-wrap: anywhere }

@media screen and (min-width: 68rem) {
  .workbench { grid-template-columns: minmax(0, 1fr) 20rem }
}
