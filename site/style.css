@import "stet/look";

@palette { color: #c4501b; gray: warm }

:root {
  --radius: 12px;
  --font-heading: Georgia, "Times New Roman", serif;
  --ink: #43302b;
  --paper: #fffaf0;
}

html, body { background: light-dark(#fbf1df, #251d1b) }

main {
  /* The second limit keeps the whole room on a short screen. */
  max-width: min(82rem, max(56rem, 160dvh + 6rem));
  margin: 0 auto;
  padding: 0.9rem 1.5rem 3rem;
}

h1, h2 { font-family: var(--font-heading); font-weight: 700 }

.masthead {
  display: flex;
  align-items: baseline;
  gap: 1rem;
  margin-bottom: 0.8rem;
}
.masthead h1 { font-size: 2rem; white-space: nowrap }
.masthead p, .hint { font: italic 1.05rem/1.35 var(--font-heading); color: var(--muted-foreground) }

/* The room */

.play { display: grid; grid-template-columns: minmax(0, 1fr) 17rem; gap: 1.5rem }

.stage {
  position: relative;
  align-self: start;
  container-type: inline-size;
  overflow: hidden;
  border: 3px solid var(--ink);
  border-radius: 18px;
  background: var(--ink);
}
.stage:has(#room:focus-visible) { outline: 2px solid var(--ring); outline-offset: 2px }

#room { display: block; width: 100%; aspect-ratio: 900 / 560; outline: none; touch-action: none; user-select: none; cursor: crosshair }

.caption { padding: 0.45rem 0.75rem 0.35rem; color: var(--paper); text-align: center }

/* The panel beside it */

.controls { display: flex; flex-direction: column; gap: 1.1rem }
.controls h2 { margin: 0.1rem 0 0.3rem; font-size: 1.8rem }
.eyebrow { font-size: 0.75rem; font-weight: 700; letter-spacing: 0.08em; text-transform: uppercase; color: var(--primary-text) }
.hint { min-height: 2lh }

.sliders, .actions { display: grid; gap: 0.6rem 1rem }
.sliders span { grid-column: 1 / -1; display: flex; justify-content: space-between; font-variant-numeric: tabular-nums }
.sliders input { width: 100% }
.leap { height: 3.1rem; font-size: 1.15rem; font-weight: 700 }

@media (max-width: 46rem) {
  main { padding-inline: 0.6rem }
  .masthead h1 { font-size: 1.6rem }
  .masthead p { display: none }
  .play { grid-template-columns: minmax(0, 1fr); gap: 1rem }
  .controls { padding-inline: 0.4rem }
  .sliders, .actions { grid-template-columns: 1fr 1fr }
  .actions button { height: 3.1rem }
}
