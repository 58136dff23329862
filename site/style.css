@import "stet/look";

/* The build works out the page's colors from this one, which is the blue of a blueprint. */
@palette { color: #1d4273; gray: cool }

:root {
  --radius: 4px;
  --font-heading: "Iowan Old Style", "Palatino Linotype", Palatino, Charter, Georgia, serif;
  --font-figures: ui-monospace, "SF Mono", Menlo, Consolas, "DejaVu Sans Mono", monospace;
  --blueprint: #16335a;
  --past: light-dark(#fdf3d7, #3b3013);
  --past-edge: light-dark(#c99a1c, #8a6d1d);
}

/* Words */

.eyebrow { font-size: 0.72rem; font-weight: 600; letter-spacing: 0.07em; text-transform: uppercase }
.permit-number { font-family: var(--font-figures); font-size: 0.92em; font-weight: 600; white-space: nowrap }
.role { text-transform: capitalize }
td small { display: block; color: var(--muted-foreground) }
td:has(.site) { grid-column: 1 / -1 }
.short-form { max-width: 32rem }
.long-form { max-width: 46rem }

/* The frame */

.brand { font-family: var(--font-heading); line-height: 1.15 }
.brand small, .me small { display: block; font-family: var(--font-sans); font-size: 0.72rem; font-weight: 400; color: var(--muted-foreground) }
.me { display: flex; align-items: center; gap: 0.5rem; color: inherit; line-height: 1.2; text-decoration: none }

/* Signing in */

.gate { display: grid; grid-template-columns: 1fr 1fr; min-height: 100dvh }
.gate-title, .gate-form { display: grid; align-content: center; gap: 1rem; padding: clamp(1.25rem, 5vw, 4.5rem) }
.gate-form { grid-template-columns: minmax(0, 24rem); justify-content: center }
.gate-title {
  color: #e6eefa;
  background:
    linear-gradient(#ffffff12 1px, transparent 1px) 0 0 / 28px 28px,
    linear-gradient(90deg, #ffffff12 1px, transparent 1px) 0 0 / 28px 28px,
    var(--blueprint);
}
.gate-title p { margin: 0 }
.gate-title svg { width: 3rem; height: 3rem }
.gate-name { font: 600 clamp(1.8rem, 3.4vw, 2.8rem) / 1.1 var(--font-heading); color: white }
@media (width < 48rem) { .gate { grid-template: auto 1fr / 1fr } .gate-form { align-content: start } }

.sign-in { width: 100%; max-width: 24rem; margin-inline: auto }
.signed-out { visibility: hidden }
.sign-in-again { width: 26rem; border: 0; background: none; box-shadow: none }
.sign-in-again[open] { display: grid; gap: 1rem }
.sign-in-again > .row { order: -1 }
.sign-in-again::backdrop { background: var(--background) }
fieldset[name=code] { display: contents }

/* The parts of a permit's record */

.part-header { display: flex; flex-wrap: wrap; align-items: center; justify-content: space-between; gap: 0.5rem 1rem }
.part-header :is(h2, p) { margin: 0 }
.reason { white-space: pre-line; overflow-wrap: anywhere }
.byline { display: block; color: var(--muted-foreground) }
.sheet-number { font-family: var(--font-figures); font-weight: 600 }
.revision-tag {
  padding: 0.1rem 0.5rem;
  border: 1.5px solid var(--primary-text);
  border-radius: 2px;
  font: 600 0.86rem var(--font-figures);
  color: var(--primary-text);
  white-space: nowrap;
}
[role=tabpanel] { display: grid; grid-template-columns: minmax(0, 1fr); gap: 0.9rem }
[role=tabpanel] h2 { margin: 0 }
[role=tabpanel] > :is(ul, .sheets, .requirements) { margin-block-end: 1rem }
.periods { display: grid; gap: 0.6rem; margin-block: 1rem; padding: 0; list-style: none }
[role=tab] .badge { margin-inline-start: 0.4rem }
.drawing-link { display: inline-flex; justify-self: start; align-items: center; gap: 0.3rem; font-size: 0.9em; overflow-wrap: anywhere }
.drawer { width: min(44rem, 100vw); max-width: none }

/* Things that somebody has to act on. */
.attention { display: grid; gap: 0.6rem; margin: 0; padding: 0; list-style: none }
.attention > li {
  display: flex;
  flex-wrap: wrap;
  align-items: start;
  gap: 0.75rem;
  padding: 0.75rem 1rem;
  border: 1px solid var(--border);
  border-inline-start: 4px solid var(--past-edge);
  background: var(--card);
}
.attention > .is-bad { border-inline-start-color: var(--destructive) }
.attention > li > :first-child { flex: 1 1 18rem; display: grid; gap: 0.35rem; min-width: 0 }
.attention p { margin: 0 }
.attention.settled > li { border-inline-start-color: var(--border); background: none }
.reasons { display: flex; flex-wrap: wrap; gap: 0.4rem 1.5rem }
.reasons > * { flex: 1 1 14rem; min-width: 0 }
.checked { margin: 0; padding: 0; list-style: none; font-size: 0.92em }
.checked > li { margin: 0 }
.flagged-sheets { columns: 16rem; margin: 0; padding: 0; list-style: none; font-size: 0.92em }
.flagged-sheets > li { margin: 0; break-inside: avoid }

/* Sets */

.set-sheets { flex: 1 1 100%; display: grid; grid-template-columns: minmax(0, 1fr); gap: 0.5rem; min-width: 0 }
.set-sheets > button { justify-self: start }
.set strong, .set-rows td, .form-dialog > h2 { overflow-wrap: anywhere }
.set-rows :is(th, td) { height: auto; min-width: 0; padding: 0.35rem 0.5rem; vertical-align: top }
.set-rows :is(th, td):first-child { width: 9rem }
.set-rows .sheet-number > span { white-space: nowrap }
dialog .set-rows { max-height: 38vh; overflow-y: auto }
/* The dialog opens scrolled to its Reason, which can be far below this. */
.sheet-count { position: sticky; top: -1.5rem; z-index: 3; margin-block: -0.3rem -1rem; padding-block: 0.3rem; background: var(--popover); font-weight: 600 }
.goes-on { display: flex; align-items: center; justify-content: center; gap: 0.3rem; margin: 0; padding: 0.3rem; border-block-start: 1px solid var(--border); background: var(--muted); font-size: 0.9em }
.would-flag { margin: 0.25rem 0 0; padding-inline-start: 1.1rem }
.would-flag > li { margin: 0 }
@media (width < 30rem) { .set-rows :is(th, td):first-child { width: 4.5rem } }

/* Forms */

.form-dialog { width: min(34rem, 100vw - 2rem); max-width: none }
.form-dialog:has(.set-form) { width: min(56rem, 100vw - 2rem) }
.form-dialog > h2 { margin-block-end: 0.9rem }
.form-dialog textarea { min-height: 4.5rem }
[role=combobox], label > :has(> [role=combobox]) { width: 100% }
.pair { display: grid; grid-template-columns: 1fr 1fr; gap: 0.75rem }
.choices { display: grid; gap: 0.4rem }
.choices.in-columns { grid-template-columns: repeat(auto-fill, minmax(9rem, 1fr)) }
.choices > .field-error { grid-column: 1 / -1 }
.row-buttons { display: flex; justify-content: end; gap: 0.35rem }

/* Paper */

@media print {
  .shell > header, .screen-only { display: none }
  h2 { break-after: avoid }
}
