.note { display: grid; grid-template-columns: 1fr auto; align-items: center; padding: 0.6rem 0.4rem 0.3rem 0.75rem; background: var(--highlight) }
.note p { grid-column: 1 / -1; white-space: pre-line }
