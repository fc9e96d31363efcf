.productions { display: grid; grid-template-columns: repeat(auto-fill, minmax(min(21rem, 100%), 1fr)); gap: 1rem; padding: 0; list-style: none }
.card { --gap: 0.6rem; border-top: 4px solid var(--tape) }
h2 { flex: 1; font-size: 1.4rem; overflow-wrap: anywhere }
