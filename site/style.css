@import "stet/look";

@palette { color: #c4501b; gray: warm }

/* Two things choose a layout, and neither depends on the other.

   The page goes by rem, since large text needs more space. It's narrow up to 46rem wide, and short
   up to 30rem high. Those rules are at the end of this file.

   The card goes by pixels, since large text doesn't make a desktop a phone. A phone is any window
   up to 736px wide or 480px high. Those rules are under "Where the card goes".

   At the usual font size of 16, these are the same limits. At any other, they're meant to part. */

:root {
  --radius: 12px;
  --font-heading: Georgia, "Times New Roman", serif;
  --ink: #43302b;
  --paper: #fffaf0;
}

html, body { background: light-dark(#fbf1df, #251d1b) }

main {
  /* The second limit keeps the whole room on a short screen. */
  max-width: min(82rem, max(56rem, 160dvh + 6rem));
  margin: 0 auto;
  padding: 0.9rem 1.5rem 3rem;
}

h1, h2 { font-family: var(--font-heading); font-weight: 700 }

.masthead {
  display: flex;
  align-items: baseline;
  gap: 1rem;
  margin-bottom: 0.8rem;
}
.masthead > * { margin-block: 0 }
.masthead h1 { font-size: 2rem; white-space: nowrap }
.masthead p, .hint { font: italic 1.05rem/1.35 var(--font-heading); color: var(--muted-foreground) }

/* The room */

.play { display: grid; grid-template-columns: minmax(0, 1fr) 17rem; gap: 1.5rem }

.stage {
  position: relative;
  align-self: start;
  container-type: inline-size;
  overflow: hidden;
  border: 3px solid var(--ink);
  border-radius: 18px;
  background: var(--ink);
}
.stage:has(#room:focus-visible) { outline: 2px solid var(--ring); outline-offset: 2px }

#room {
  display: block;
  width: 100%;
  aspect-ratio: 900 / 560;
  outline: none;
  touch-action: none;
  user-select: none;
  cursor: crosshair;
}

.caption { margin: 0; padding: 0.45rem 0.75rem 0.35rem; color: var(--paper); text-align: center }

/* The panel beside it */

.controls { display: flex; flex-direction: column; gap: 1.1rem }
/* A name may be 24 wide letters with no space. */
.controls h2, .plaque b, .notice, .confirm { overflow-wrap: anywhere }
.controls h2 { margin: 0.1rem 0 0.3rem; font-size: 1.8rem }
.eyebrow {
  font-size: 0.75rem;
  font-weight: 700;
  letter-spacing: 0.08em;
  text-transform: uppercase;
  color: var(--primary-text);
}
.hint { min-height: 2lh }

.sliders, .actions { display: grid; gap: 0.6rem 1rem }
.sliders span {
  grid-column: 1 / -1;
  display: flex;
  justify-content: space-between;
  font-variant-numeric: tabular-nums;
}
.sliders input { width: 100% }
.leap { height: 3.1rem; font-size: 1.15rem; font-weight: 700 }

.scores { display: grid; grid-template-columns: 1fr 1fr; gap: 0.6rem; margin: 0 }
.scores div {
  display: block;
  padding: 0.5rem 0.75rem;
  border-radius: var(--radius);
  background-color: light-dark(var(--paper), #372c29);
}
.scores dt { font-size: 0.78rem; color: inherit }
.scores dd { margin: 0; font: 700 1.5rem/1.2 var(--font-heading) }

.tools { display: flex; flex-wrap: wrap; gap: 0.4rem }
.tools button { flex: auto }
.tools p { width: 100%; margin: 0; font-size: 0.85rem }
.tools code { overflow-wrap: anywhere; user-select: all }

.extras {
  display: flex;
  flex-wrap: wrap;
  align-items: center;
  justify-content: space-between;
  gap: 0.5rem;
  margin-top: auto;
}

.swatches {
  display: flex;
  flex-direction: row;
  gap: 0.7rem;
  width: 100%;
  margin: 0 0 0.4rem;
  padding: 0;
  border: 0;
}
.swatches legend { margin-bottom: 0.5rem; padding: 0; font-weight: 400 }
.swatches input {
  appearance: none;
  width: 2rem;
  height: 2rem;
  margin: 0;
  border: 2px solid var(--ink);
  border-radius: 50%;
  background-image: none;
  cursor: pointer;
}
.swatches input::before, .swatches input::after { content: none }
.swatches input:checked { box-shadow: 0 0 0 2px var(--paper), 0 0 0 4px var(--primary) }

/* High contrast would take away both the color, which is what's being chosen, and the ring. */
@media (forced-colors: active) {
  .swatches input { forced-color-adjust: none; border-color: CanvasText }
  .swatches input:checked { box-shadow: 0 0 0 2px Canvas, 0 0 0 6px CanvasText }
  .swatches input:focus-visible { outline: 2px solid Highlight; outline-offset: 7px }
}

.help h2 { outline: none }
.help p { color: inherit }
.help kbd { font-size: 0.95rem; color: var(--foreground) }

/* A portrait, on the card or in a frame */

.picture { display: block; width: 100%; height: auto; outline: 1px solid #43302b55 }

.gold {
  background-image: linear-gradient(135deg, #f0c455, #fdeeb0 35%, #e9b945 65%, #f9e192);
  color: var(--ink);
}

/* How the card looks, wherever it goes */

.verdict { font-size: max(0.75rem, 1.75cqw) }

.print {
  margin: 0 0 0.6em;
  padding: 0.7em;
  background-color: var(--paper);
  color: var(--ink);
  box-shadow: 0 10px 28px #2a171066;
  rotate: -2.5deg;
}
.print figcaption {
  display: grid;
  padding-top: 0.45em;
  font-size: 1em;
  color: inherit;
  text-align: center;
}
.print strong { font: 700 1.65em/1.2 var(--font-heading) }
.print em { font: italic 1.05em/1.4 var(--font-heading) }
.print small { font-size: 0.85em; color: inherit }

/* The card has two of these. The second is .hanging, with a button or the words in its place. */
.buttons { display: flex }
.buttons button {
  flex: 1;
  padding-inline: 0.5rem;
  font-weight: 700;
  box-shadow: 0 0 0 2px var(--ink);
}
.buttons .save { flex: none }
.buttons button:not(.primary) { background: var(--paper); color: var(--ink) }
.hanging:has(p) { pointer-events: none }
.hanging p {
  flex: 1;
  margin: 0;
  border-radius: var(--radius);
  text-align: center;
  background: var(--ink);
  color: var(--paper);
}

/* Each @container measures the room. A small room has smaller type, and no remark. */
@container (max-width: 36rem) {
  .caption { padding-inline: 0.2rem; font-size: 0.78rem }
  .verdict { font-size: max(0.7rem, 2.5cqw) }
  .print { padding: 0.5em }
  .print strong { font-size: 1.25em }
  .print em, .buttons :not(.save) svg { display: none }
  .buttons button { padding-inline: 0.2rem }
  .buttons button, .hanging p { font-size: 0.8rem }
}

@media (prefers-reduced-motion: no-preference) {
  .verdict .print { animation: drop-in 450ms cubic-bezier(0.2, 1.3, 0.5, 1) }
  .verdict .picture { animation: develop 1s ease-out }
}
@keyframes drop-in { from { opacity: 0; scale: 1.25; rotate: 7deg } }
@keyframes develop { from { filter: brightness(2.2) sepia(1) } }

/* Where the card goes

   Window       Room            Save, Again and Next   Hang this one
   not a phone  over 40rem      below the print        below those
   not a phone  up to 40rem     below the print        beside the print, near its top
   a phone      any             below the caption      in the same row

   The print is always in the room. Just one of the next two blocks applies to any window. */

@media not ((max-width: 736px) or (max-height: 480px)) {
  .verdict { position: absolute; display: grid }
  .buttons { gap: 0.5rem }
  .buttons button { height: var(--button-height) }
  .buttons .save { aspect-ratio: 1 }
  .hanging p { line-height: var(--button-height); white-space: nowrap }

  @container not (max-width: 36rem) {
    .verdict { --button-height: 2.6rem; --width-beside: 100% }
    .verdict { top: 5%; left: 8%; gap: 0.6rem; width: 33% }
    .verdict.on-right { left: 59% }
  }

  @container (max-width: 36rem) {
    .verdict { --button-height: 2.1rem; --width-beside: 8.5rem }
    .verdict { top: 3%; left: 5%; gap: 0.1em; width: 38% }
    .verdict.on-right { left: 57% }
    .buttons button { min-height: 0 }
  }

  /* This room has no height for a second row of buttons. */
  @container (max-width: 40rem) {
    .hanging { position: absolute; top: 0.2rem; width: var(--width-beside) }
    .verdict:not(.on-right) .hanging { left: calc(100% + 0.8rem) }
    .verdict.on-right .hanging { right: calc(100% + 0.8rem) }
  }
}

/* On a phone, the cat may be asleep wherever the print isn't, so no button goes in the room. */
@media (max-width: 736px) or (max-height: 480px) {
  .stage > * { --caption-height: 1.9rem; --row-height: 2.8rem; --button-gap: 0.4rem }

  /* The caption holds the row's place, so a slider doesn't move as it closes the card. */
  .caption {
    display: grid;
    align-content: center;
    min-height: calc(var(--caption-height) + var(--row-height));
    padding-block: 0.2rem;
  }
  .caption:has(+ .verdict) { min-height: var(--caption-height) }

  .print { position: absolute; top: 2.5cqw; width: max(38%, 6.6rem) }
  .verdict:not(.on-right) .print { left: 4% }
  .verdict.on-right .print { right: 4% }

  /* In a very small room, the picture gives way to its label. */
  .print .picture { max-width: calc(59cqw - 4rem); margin-inline: auto }

  .verdict {
    display: flex;
    flex-wrap: wrap;
    gap: var(--button-gap);
    min-height: var(--row-height);
    padding: 0.1rem 0.4rem 0.4rem;
  }
  .buttons { flex: 1 1 0; gap: var(--button-gap) }
  .buttons button, .hanging p { height: auto; min-height: 2.3rem; line-height: 1.1 }
  .buttons .save { width: 2.3rem }
  .hanging :is(button, p) { padding-inline: 0.2rem; white-space: normal }
  .hanging p { align-content: center }

  @container (max-width: 18rem) {
    .stage > * { --caption-height: 2.7rem; --button-gap: 0.25rem }
    .print strong { font-size: 1em }
  }

  /* On its side, it has to leave height for the row. */
  @media (max-height: 480px) and (orientation: landscape) {
    .masthead p { display: none }
    .stage { justify-self: center; width: min(100%, max(19rem, (100svh - 7.2rem) * 900 / 560)) }
  }
}

/* The workshop */

.workshop { width: min(56rem, 100vw - 1rem); max-width: none; max-height: calc(100dvh - 1rem) }
.workshop h2 { font-size: 1.5rem; outline: none }
.workshop .hint { min-height: 0 }
.workshop form {
  display: grid;
  grid-template-columns: minmax(0, 3fr) minmax(0, 2fr);
  gap: 1rem 1.5rem;
  max-width: none;
}
.workshop form > :is(.alert, footer) { grid-column: 1 / -1; margin: 0 }
.workshop .fields { display: grid; gap: 1rem; align-content: start }
.workshop .swatches { margin: 0 }
.numbers {
  display: grid;
  grid-template-columns: repeat(3, minmax(0, 1fr));
  align-items: end;
  gap: 0.7rem;
}
.numbers input { width: 100%; min-width: 0 }

.bench {
  position: relative;
  align-self: start;
  overflow: hidden;
  border: 3px solid var(--ink);
  border-radius: var(--radius);
}
.bench canvas { display: block; width: 100%; height: auto }
.bench svg { position: absolute; inset: 0; width: 100%; height: 100%; touch-action: none }
.bench line { stroke: #43302b77; stroke-dasharray: 3 4 }
.bench circle { fill: var(--paper); stroke: var(--ink); stroke-width: 2.5; cursor: ew-resize }
.bench .handle-height { cursor: ns-resize }
.bench .held { fill: var(--primary) }

/* The gallery */

.tally { margin-left: auto; font-weight: 600; white-space: nowrap }
.damage, .notice { margin-block: 0 1rem }

.gallery {
  margin-top: 1.2rem;
  padding: 1rem 1.5rem 1.5rem;
  border-radius: 18px;
  color: var(--paper);
  background: repeating-linear-gradient(90deg, #35595a 0 28px, #315354 28px 56px);
}
.gallery header { display: flex; flex-wrap: wrap; align-items: baseline; gap: 0.2rem 1rem }
.gallery h2 { font-size: 1.5rem }
.gallery .hint { min-height: 0; color: #d5e4de }
.gallery ul {
  display: grid;
  grid-template-columns: repeat(6, minmax(0, 1fr));
  gap: 1.5rem;
  margin: 1rem 0 0;
  padding: 0;
  list-style: none;
}
.gallery li { margin: 0 }
.shelf { background: repeating-linear-gradient(90deg, #5a4034 0 28px, #543b30 28px 56px) }
.shelf .hint { color: #ecdccb }
.shelf .frame.vacant { background-color: #79604f }
.gallery button {
  display: grid;
  gap: 0.5rem;
  width: 100%;
  color: inherit;
  text-align: center;
  outline-color: var(--paper);
}

.frame {
  display: block;
  padding: 9px;
  border-radius: 3px;
  background-color: #96623d;
  box-shadow: 0 5px 12px #0006;
  transition: rotate 150ms;
}
.frame.vacant { background-color: #557273; box-shadow: none }
.frame.vacant .picture { opacity: 0.8; filter: saturate(0.6) }
button:hover .frame { rotate: -2deg }

.plaque { display: grid; padding: 0.25rem; border-radius: 6px; font-size: 0.8rem }
.plaque small { color: inherit }
.plaque b { font: 700 1rem/1.25 var(--font-heading) }
[aria-current="true"] .plaque { background: var(--paper); color: var(--ink) }

/* The page on smaller screens */

@media (max-width: 64rem) {
  .gallery ul { grid-template-columns: repeat(4, minmax(0, 1fr)) }
}

/* A narrow page has the controls below the room. */
@media (max-width: 46rem) {
  main { padding-inline: 0.6rem }
  .masthead h1 { font-size: 1.6rem }
  .masthead { flex-wrap: wrap; gap: 0.3rem 0.6rem }
  .masthead p { display: none }
  .play { grid-template-columns: minmax(0, 1fr); gap: 1rem }
  .controls { padding-inline: 0.4rem }
  .sliders { grid-template-columns: 1fr 1fr }
  .actions { display: flex; flex-wrap: wrap }
  .actions button { flex: 1 }
  .gallery { padding-inline: 0.8rem }
  .gallery ul { grid-template-columns: repeat(3, minmax(0, 1fr)); gap: 0.9rem 0.6rem }
  .frame { padding: 5px }
  .plaque { padding-inline: 0; font-size: 0.72rem }
  .plaque b { font-size: 0.85rem }
  .actions button { height: 3.1rem }
}

/* On its side, it keeps the fields beside the picture, so there's somewhere to scroll from. */
@media (max-width: 46rem) and (orientation: portrait) {
  .workshop { padding: 1rem }
  .workshop form { grid-template-columns: minmax(0, 1fr); gap: 0.7rem }
}

/* A short page needs nearly all of its height for the room. */
@media (max-height: 30rem) {
  main { padding-top: 0.2rem }
  .masthead { margin-bottom: 0.2rem }
  .masthead h1 { font-size: 1.2rem }
  .make { height: 1.6rem; min-height: 0; padding-block: 0 }
}
