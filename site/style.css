@import "stet/look";
@palette { color: #d9a95c; gray: cool }

:root { --font-size: 14px; }

/* This is the color of the room in picture/bands.stet, so the canvas has no visible edge. */
body, main { margin: 0; background: #0c0e18; }

main { display: flex; flex-direction: column; height: 100dvh; outline: none; }

header {
  display: flex;
  flex-wrap: wrap;
  align-items: center;
  justify-content: space-between;
  gap: 0.5rem 1.5rem;
  padding: 0.75rem 1.5rem 0;
}

h1 { margin: 0; font: italic 400 1.5rem Georgia, serif; color: #ecd9b4; }

/* Its width doesn't follow its digits, or the header could wrap and move the chamber. */
.tally {
  flex: 1 1 0;
  min-width: 20em;
  margin: 0;
  text-align: center;
  color: var(--muted-foreground);
  white-space: nowrap;
}
.tally b { font-size: 1.25rem; font-variant-numeric: tabular-nums; color: var(--foreground); }

.stage { position: relative; flex: 1; min-height: 12rem; display: grid; place-items: center; }
.stage .alert { position: relative; }
canvas { position: absolute; inset: 0; width: 100%; height: 100%; touch-action: none; }

.troubles { position: absolute; inset: 0.25rem 0.5rem auto; display: grid; gap: 0.25rem; justify-items: center; pointer-events: none; }
.troubles p { margin: 0; padding: 0.2rem 0.75rem; border-radius: var(--radius); text-align: center; color: #ffe2ad; background: #43351f; }

footer { display: grid; gap: 0.4rem; padding: 0 1rem 0.6rem; }
.tools { display: flex; flex-wrap: wrap; justify-content: center; gap: 0.4rem 0.75rem; }
button[aria-pressed="true"] { color: #ffe2ad; background: #43351f; }
.line { display: grid; }
.line p { grid-area: 1 / 1; margin: 0; text-align: center; }
.line button { margin-inline-start: 0.75rem; }
.line b { font-weight: 500; color: #ecd9b4; }
.line .room { visibility: hidden; }

.bead { width: 0.8rem; height: 0.8rem; border-radius: 50%; box-shadow: inset -2px -2px 3px #0006; }
.bead-foam { background: #f9f7f1; }
.bead-wood { background: #f9ad4b; }
.bead-glass { background: #30cbe1; }

.help { width: 34rem; }
.help p { color: var(--foreground); }
.help dl.shortcuts { display: block; columns: 2; column-gap: 2.5rem; }

@media (max-width: 40rem) {
  :root { --font-size: 13px; --spacing: 3px; }
  header, header .row { justify-content: center; }
  header { padding-inline: 0.5rem; }
  header .ghost:not(.icon) svg { display: none; }

  /* A hint that wraps mustn't resize the chamber under a finger. */
  .line { min-height: 3lh; }
}

@media (width < 360px) {
  footer { padding-inline: 0; }
  .tools svg { display: none; }
}
