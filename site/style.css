@import "stet/look";
@palette { color: #d9a95c; gray: cool }

:root { --font-size: 14px; }

/* This is the color of the room in picture/bands.stet, so the canvas has no visible edge. */
body, main { margin: 0; background: #0c0e18; }

main { display: flex; flex-direction: column; height: 100dvh; outline: none; }

header {
  display: flex;
  flex-wrap: wrap;
  align-items: center;
  justify-content: space-between;
  gap: 0.5rem 1.5rem;
  padding: 0.75rem 1.5rem 0;
}

header .row { column-gap: 0.25rem; }

h1 { margin: 0; font: italic 400 1.5rem Georgia, serif; color: #ecd9b4; }

/* Its width doesn't follow its digits, or the header could wrap and move the chamber. */
.tally {
  flex: 1 1 0;
  min-width: 20em;
  margin: 0;
  text-align: center;
  color: var(--muted-foreground);
  white-space: nowrap;
}
.tally b { font-size: 1.25rem; font-variant-numeric: tabular-nums; color: var(--foreground); }

/* Nor does this follow the layout's name, or Undo would move from under the pointer as it's used. */
header [aria-label="Layout"] { min-width: 8.8em; justify-content: space-between; }

.stage { position: relative; flex: 1; min-height: 12rem; display: grid; place-items: center; }
.stage .alert { position: relative; }
canvas { position: absolute; inset: 0; width: 100%; height: 100%; touch-action: none; }

.troubles {
  position: absolute;
  inset: 0.25rem 0.5rem auto;
  display: grid;
  justify-items: center;
  gap: 0.25rem;
  text-align: center;
  pointer-events: none;
}
.troubles p { margin: 0; padding: 0.2rem 0.75rem; border-radius: 6px; color: #ffe2ad; background: #43351f; }

footer { display: grid; gap: 0.4rem; padding: 0 1rem 0.6rem; }
.tools { display: flex; flex-wrap: wrap; justify-content: center; gap: 0.4rem 0.75rem; }
button[aria-pressed="true"] { color: #ffe2ad; background: #43351f; }
.line { display: grid; }
.line p { grid-area: 1 / 1; margin: 0; text-align: center; }
.line button { margin-inline-start: 0.75rem; }
.line b { font-weight: 500; color: #ecd9b4; }
.line .room { visibility: hidden; }

.bead { width: 0.8rem; height: 0.8rem; border-radius: 50%; box-shadow: inset -2px -2px 3px #0006; }
.bead-foam { background: #f9f7f1; }
.bead-wood { background: #f9ad4b; }
.bead-glass { background: #30cbe1; }

.help { width: 46rem; }
.help h2 { outline: none; }
.help p { color: var(--foreground); }
.help dl.shortcuts { display: block; columns: 12em 3; column-gap: 2.5rem; }

/* Only the list scrolls, so that the words above it stay in view. */
.shelf[open] { display: flex; flex-direction: column; gap: 0.5rem; width: 35rem; }
.shelf > *, .shelf h2 { margin: 0; }
.shelf form { display: grid; grid-template-columns: minmax(0, 1fr) auto; gap: 0.5rem; }
.shelf form button { align-self: end; }
.shelf [role="status"] { flex: none; min-height: 1lh; color: #ecd9b4; }
.shelf [role="status"], .shelf b, .confirm { overflow-wrap: anywhere; }
.benches { min-height: 4rem; overflow-y: auto; outline: none; }
.benches li { display: grid; grid-template-columns: auto minmax(0, 1fr) auto; gap: 0.5rem; }
.benches b { font-weight: 500; white-space: pre-wrap; }
.benches .actions { display: flex; flex-wrap: wrap; gap: 0.25rem; }

/* The padding is for the focus ring, which the list would cut off. */
.benches form { grid-column: 1 / -1; grid-template-columns: minmax(0, 1fr) auto auto; padding: 2px; }

.thumbnail {
  display: grid;
  place-items: center;
  width: 4.5rem;
  height: 2.75rem;
  border-radius: 3px;
  background: #0c0e18;
}
.thumbnail circle { fill: #d9a95c; }
.thumbnail .plate { stroke: #bcc5d1; stroke-width: 3.5; }
.thumbnail .ladder { stroke: #b765c9; stroke-width: 13; stroke-dasharray: 3 3; }

@media (max-width: 48rem) {
  header .ghost:not(.icon) svg { display: none; }

  /* The look's larger type for a touch screen would push the tools off a phone's edge. */
  header, footer, header button, footer button { font-size: var(--font-size); }
}

@media (max-width: 40rem) {
  :root { --font-size: 13px; --spacing: 3px; }
  header, header .row { justify-content: center; }
  header { padding-inline: 0.5rem; }

  /* A name goes above its buttons. */
  .benches li { grid-template-columns: auto minmax(0, 1fr); }
  .benches .thumbnail { grid-row: span 2; }

  /* A hint that wraps mustn't resize the chamber under a finger. */
  .line { min-height: 3lh; }
}

/* Three buttons no longer fit beside a picture, or two beside a field. */
@media (max-width: 27rem) {
  .benches .thumbnail { grid-row: auto; }
  .benches .actions, .benches form label { grid-column: 1 / -1; }
  .benches form { grid-template-columns: auto 1fr; }
}

@media (width < 360px) {
  header .row { column-gap: 0; }
  footer { padding-inline: 0; }
  .tools svg { display: none; }
}
