/* A ruled workroom sheet. */
.sheet { display: block; min-width: 0; background: var(--paper); border: 1px solid var(--border); box-shadow: 0 1px 2px #0001, 0 10px 30px #3a2a0a14 }

/* A tape measure lies along its top edge. */
.sheet::before {
  content: ""; display: block; height: 16px;
  background:
    repeating-linear-gradient(90deg, #4a3800 0 1px, transparent 1px 64px) 0 0 / 100% 11px no-repeat,
    repeating-linear-gradient(90deg, #4a3800aa 0 1px, transparent 1px 8px) 0 0 / 100% 5px no-repeat,
    var(--tape);
}

.sheet > header { margin: 0; display: flex; flex-wrap: wrap; gap: 1rem; align-items: center; justify-content: space-between; padding: 1.5rem 1.5rem 1rem }
.overline { font-size: 0.8rem; font-weight: 600; letter-spacing: 0.1em; text-transform: uppercase; color: var(--muted-foreground) }
.preamble { margin: 0; padding: 0 1.5rem 1.25rem }

.ruled { display: grid; grid-template-columns: 14rem minmax(0, 1fr); gap: 0; margin: 0; padding: 0; border-top: 3px double var(--rule); break-inside: avoid }
.ruled > h2 { grid-column: 1 / -1; margin: 0; padding: 0.6rem 1.5rem; border-bottom: 1px solid var(--rule); font-size: 1.2rem; font-style: italic }
.ruled > ol {
  display: grid; margin: 0; padding: 0; list-style: none; border-left: 1px solid var(--rule);
  background: linear-gradient(var(--margin-rule) 0 0) 2.4rem 0 / 1px 100% no-repeat;
}

.line { display: flex; flex-wrap: wrap; align-content: center; align-items: center; gap: 0.2rem 0.75rem; min-height: 3.25rem; padding: 0.5rem 1.25rem 0.5rem 3.25rem; border-bottom: 1px solid var(--rule) }
.line:has(input:focus) { background: color-mix(in srgb, var(--highlight) 70%, transparent) }
.line-number { width: 2.5rem; margin-left: -3.25rem; text-align: center; color: var(--muted-foreground); font-variant-numeric: tabular-nums }
.question { flex: 1 1 7rem; display: grid }
.question b { font-weight: 600 }
.question small, .reading small { color: var(--muted-foreground) }

.reading { display: grid; justify-items: end; min-width: 5.5rem }
.figure { position: relative; font: italic 1.35rem var(--font-heading); color: var(--ink); white-space: nowrap; font-variant-numeric: lining-nums }
.figure.blank { font-size: 1rem; color: var(--muted-foreground) }

/* A doubt is ringed in red pencil, twice round and not quite true. */
.circled { position: relative; display: inline-block }
.circled::before, .circled::after { content: ""; position: absolute; inset: -0.2em -0.65em; border: 1.5px solid var(--pencil); border-radius: 52% 48% 55% 45% / 58% 50% 50% 42%; rotate: -5deg; pointer-events: none }
.circled::after { inset: -0.28em -0.55em -0.12em -0.75em; border-bottom-color: transparent; rotate: 3deg; opacity: 0.65 }
.doubt { max-width: none; grid-column: 1 / -1; padding: 0.6rem 1.5rem; background: color-mix(in srgb, var(--pencil) 7%, transparent); font: italic 1.05rem var(--font-heading); color: var(--pencil) }
small.verdict.accepted { color: light-dark(#1d6b3a, #86d6a0) }
small.verdict.sent-back { color: var(--pencil); overflow-wrap: anywhere }
.history { flex-basis: 100%; margin: 0; padding: 0; list-style: none; font-size: 0.8rem; color: var(--muted-foreground) }
.line-actions { display: flex; flex-wrap: wrap; align-items: center; justify-content: end; gap: 0.2rem 0.3rem; min-width: min(14.75rem, 100%); margin-left: auto }
.line-actions .ghost:not(.icon) { padding-inline: 0.35rem }
.line-actions label { margin-left: 0.25rem; font-size: 0.85rem; font-weight: 400 }
.decision-bar { position: sticky; bottom: 0; padding: 0.75rem 1.25rem; border-top: 3px double var(--rule); background: var(--paper) }

/* On a phone, the bar sits above the wardrobe's navigation. Nothing gets the focus behind either. */
.shell .decision-bar { bottom: max(0px, var(--look-bars) - 3.25rem) }
:root:has(.decision-bar) { scroll-padding-bottom: 9rem }

.call-out { margin: 0; padding: 0.9rem 1.5rem; background: var(--highlight) }
.call-out.quiet { background: var(--muted) }
.message { max-width: none; margin: 0; padding: 0 1.5rem 0.9rem; background: var(--highlight); white-space: pre-line; font: italic 1.15rem var(--font-heading); color: var(--pencil); overflow-wrap: anywhere }
.amend { min-width: 4.25rem }

/* Blanks are written on, as on paper. */
.particulars { display: grid; grid-template-columns: repeat(auto-fit, minmax(13rem, 1fr)); gap: 1rem 1.5rem }
.particulars input, .answer input { padding-inline: 0.25rem; border: 0; border-bottom: 1.5px solid var(--ink); border-radius: 0; background: none; box-shadow: none; font: italic 1.25rem var(--font-heading); color: var(--ink) }
.answer { display: flex; align-items: baseline; gap: 0.4rem }
.answer input { width: 5.5rem; text-align: right; font-variant-numeric: lining-nums }
.answer .unit { width: 1.5rem; color: var(--muted-foreground) }
.hint { flex-basis: 100%; text-align: right; color: var(--muted-foreground) }
.hint button { margin-left: 0.5rem; font-size: inherit }
.hint.unreadable, .hint.unusual { color: var(--pencil) }
.autosave { padding-inline: 1.5rem }
.closing { padding: 1.5rem; border-top: 3px double var(--rule) }
.sheet > .form-error { display: block; margin: 0 1.5rem 1.5rem }

/* A figure that's half typed isn't wrong yet. Its hint keeps its room, so nothing moves under a click.
   It's hidden, and not just transparent, so that its "I meant…" can't be pressed unseen. */
.answer:focus-within + :is(.unreadable, .unusual) { visibility: hidden }

@media screen and (max-width: 44rem) {
  .sheet > header, .preamble, .ruled > h2, .call-out, .message, .doubt { padding-inline: 1rem }
  .ruled { display: block; --drawing-height: 13rem }
  .ruled > ol { border-left: 0; border-top: 1px solid var(--rule) }
  .line { padding-right: 1rem }
}

@media print {
  .sheet { border: 0; box-shadow: none }
  .ruled { --drawing-height: 8.5rem }
  .line { min-height: 0; padding-block: 0.15rem }
}
