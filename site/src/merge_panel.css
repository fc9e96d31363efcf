.merge-dialog { width: 36rem; overflow-wrap: anywhere }
h3 { margin: 0 0 0.25rem; font-size: 1rem }
.sides { display: grid; grid-template-columns: auto 1fr; align-items: baseline; gap: 0 1rem; margin: 0 }
.sides dd { margin: 0 }
.sides .details { grid-column: 1 / -1; max-height: 10dvh; overflow: auto }
.sides .details:not(:last-child) { margin-bottom: 0.5rem }
.change { font: italic 1.05rem var(--font-heading); color: var(--ink) }
.garment-flag { display: flex; flex-wrap: wrap; align-items: baseline; column-gap: 0.4rem }

/* The effects shrink to fit the window and scroll, so that the dialog itself doesn't. */
.merge-dialog[open], .step { display: flex; flex-direction: column; min-height: 0 }
.effects { gap: 1.25rem; min-height: 4rem; margin-inline: -0.75rem; padding: 0.75rem; border: 1px solid var(--border); border-radius: var(--radius); background: var(--card); overflow: auto }

/* A phone draws no scroll bar, so this sign sticks to the foot of the effects. Its own place is
   beneath the buttons, which cover it once they're in view. */
.more-below { position: sticky; bottom: -0.75rem; flex: none; display: flex; justify-content: center; align-items: center; gap: 0.4rem; max-width: none; height: 2rem; margin: 0 -0.75rem -3.25rem; border-top: 1px solid var(--tape); background: var(--highlight); font-weight: 600 }
.merge-buttons { position: relative; flex: none; min-height: 2rem; margin-inline: -0.75rem; padding-inline: 0.75rem; background: inherit; box-shadow: 0 0 0 1px var(--card) }
