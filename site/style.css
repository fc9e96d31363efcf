@import "stet/look";
@import "./sheet.css";

@palette { color: #27467a; gray: warm }

/* The workroom's materials: ruled paper, blue ink, a red pencil and a yellow tape. */
:root {
  --font-heading: "Iowan Old Style", "Palatino Linotype", Palatino, Georgia, "Liberation Serif", serif;
  --radius: 6px;
  --table-top: light-dark(#f3eee3, #171613);
  --paper: light-dark(#fffdf6, #22211d);
  --rule: light-dark(#c9d8e8, #394350);
  --margin-rule: light-dark(#eab0a8, #6b3f3a);
  --ink: light-dark(#1d3c78, #b3cbf7);
  --pencil: light-dark(#b92b1f, #ff9385);
  --tape: #e9b526;
  --highlight: light-dark(#fdf3cf, #38311b);
}

@media screen { html, body { background: var(--table-top) } }

h2 { font-family: var(--font-heading); font-size: 1.25rem }
h1 { font-size: 2rem; overflow-wrap: anywhere }
.tabletop { display: grid; gap: 1rem; max-width: 56rem; margin-inline: auto; padding: clamp(0.5rem, 3vw, 2rem) }
@media print { .screen-only { display: none !important } }
.staff-link { justify-self: center; padding: 0.5rem }
.garments { display: grid; grid-template-columns: repeat(auto-fill, minmax(min(17rem, 100%), 1fr)); gap: 0.75rem; align-items: start; margin: 0; padding: 0; list-style: none }
main > header > :is(button, .button):not(.primary) { border: 1px solid var(--border); background: var(--card) }
.short-form { max-width: 30rem }
.merge-dialog [role=listbox] { max-height: 45dvh; overflow: auto }

.sign-in { width: 100%; max-width: 24rem; margin-inline: auto }
.signed-out { visibility: hidden }
.sign-in-again { width: 26rem; border: 0; background: none; box-shadow: none }
.sign-in-again[open] { display: grid; gap: 1rem }
.sign-in-again > .row { order: -1 }
.sign-in-again::backdrop { background: var(--background) }
