@import "stet/look";

@palette { color: #24466b; gray: warm; buttons: ink }

:root {
  --font-heading: "Iowan Old Style", "Palatino Linotype", Georgia, "Liberation Serif", serif;
  --radius: 8px;
  --ink: #14212e;
  --paper: light-dark(#f6f3ec, #121518);
  --sheet: light-dark(#fffefb, #1c2025);
  --highlight: light-dark(#7a5600, #ffd466);
  --highlight-wash: light-dark(#fdf0c8, #3b3217);
  --range-wash: light-dark(#14212e10, #ffffff12);

  /* Each bidder has one color throughout. Orange and blue stay apart for color-blind readers. */
  --bidder-a: light-dark(#b8480f, #ff9d5c);
  --bidder-b: light-dark(#14679e, #6cc0f5);
}

html, body { background: var(--paper) }
.page-width { max-width: 78rem; margin-inline: auto; padding-inline: clamp(1rem, 3vw, 2rem) }
.masthead { background: var(--ink); color: var(--foreground) }

.side-a { --side: var(--bidder-a) }
.side-b { --side: var(--bidder-b) }
.bidder { color: var(--side); font-weight: 600 }

.steps { margin-top: 0.5rem }
.steps [role=tab] { gap: 0.5rem; padding-block: 0.8rem; font-size: 1rem }

.step-number {
  display: inline-grid;
  place-items: center;
  width: 1.4rem;
  height: 1.4rem;
  border: 1px solid;
  border-radius: 50%;
  font-size: 0.75rem;
}

[aria-selected=true] .step-number { background: var(--foreground); color: var(--paper) }
.step { display: grid; grid-template-columns: minmax(0, 1fr); gap: 2rem; padding-block: 1.25rem 4rem }
.step-header { display: flex; flex-wrap: wrap; gap: 0.75rem 2rem; align-items: end; justify-content: space-between }
.step h2, form h2 { font: 400 1.5rem var(--font-heading) }

.panel {
  --row-background: var(--sheet);
  --background: var(--sheet);
  padding: clamp(0.9rem, 2vw, 1.25rem);
  border: 1px solid var(--border);
  border-radius: 12px;
  background: var(--sheet);
}

/* One column for each bidder. */
.both { display: grid; grid-template-columns: repeat(auto-fit, minmax(min(19rem, 100%), 1fr)); gap: 0.75rem }

.both.feet { grid-template-columns: repeat(auto-fit, minmax(min(32rem, 100%), 1fr)) }

/* A corrected figure, below the one that was written. */
.figures { display: inline-grid; justify-items: end }
.figures del { color: var(--muted-foreground); font-size: 0.75rem }
.corrected { margin-inline: -0.25rem; padding-inline: 0.25rem; border-radius: 3px; background: var(--highlight-wash) }

@media (width < 40rem) {
  .figures { justify-items: start }
}

dialog.roomy { width: min(38rem, 100vw - 1.5rem); max-width: none }
dialog form { max-width: none }
dialog footer .apart { margin-inline-end: auto }
.field-row { display: grid; grid-template-columns: repeat(3, minmax(0, 1fr)); gap: 0.75rem; align-items: end }
.field-row .double { grid-column: span 2 }
.field-row input { min-width: 0 }

@media (width < 30rem) {
  .steps { justify-content: space-between }
  .step-number { display: none }
}

@media print {
  :root, .masthead.dark { color-scheme: light }
  html, body, .masthead { background: none }
  .steps, .screen-only { display: none !important }
  hgroup { break-after: avoid }
}
