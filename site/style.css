@import "stet/look";

/* Solder mask green. Each view's own styles are in the .css file beside it. */
@palette { color: #0f766e; gray: warm }

:root {
  --radius: 8px;
  --paper: light-dark(#f4f1ea, #121614);
  --mask: #0b3a33;
  --gold: #e8b04a;

  /* A piece is placed, wasted or surplus, and has the same color wherever it's drawn. */
  --placed: light-dark(#1b8a7a, #35b3a0);
  --wasted: light-dark(#c23a52, #f0708a);
  --surplus: light-dark(#eaa830, #e8b04a);
  --wasted-text: light-dark(#ad2b43, #f58ba0);
  --surplus-text: light-dark(#935a00, #efc06a);
}

body { background: var(--paper); font-variant-numeric: tabular-nums; }

p, dl, figure { margin: 0; }

/* A reference such as C1,C2,C3 can run on with no space at which to wrap. */
h1, h2, .note > span, .alert { overflow-wrap: anywhere; }

main {
  display: grid;
  grid-template-columns: minmax(0, 1fr);
  align-items: start;
  gap: 1.25rem;
  max-width: 92rem;
  margin-inline: auto;
  padding: 1.25rem clamp(0.6rem, 2vw, 1.5rem) 3rem;
}

.panel {
  --background: var(--card);
  display: grid;
  grid-template-columns: minmax(0, 1fr);
  gap: 0.9rem;
  padding: 1rem clamp(0.8rem, 2vw, 1.25rem);
  border: 1px solid var(--border);
  border-radius: 12px;
  background: var(--card);
}

section > header { display: flex; flex-wrap: wrap; align-items: center; gap: 0.5rem 1rem; margin: 0; }
section > header > :first-child { margin-inline-end: auto; }
h2 { margin: 0; font-size: 1.1rem; }
.small-print { font-size: 0.82rem; color: var(--muted-foreground); }
.part-number { font-family: ui-monospace, "DejaVu Sans Mono", monospace; font-size: 0.92em; }

.bench { display: grid; grid-template-columns: minmax(0, 1fr); align-items: start; gap: 1.25rem; }
.parts { display: grid; grid-template-columns: minmax(0, 1fr); gap: 0.6rem; outline: none; }

@media (width < 36rem) {
  .parts > header .legend { order: 1; flex-basis: 100%; }
}

@media screen and (width >= 62rem) {
  .bench { grid-template-columns: minmax(0, 9fr) minmax(0, 11fr); }
}

/* Where there's room, the size and the chart stay in view while the parts scroll by. */
@media screen and (width >= 62rem) and (height >= 46rem) {
  .overview { position: sticky; top: 0.75rem; }
}

.note {
  --tone: var(--muted-foreground);
  display: flex;
  align-items: center;
  gap: 0.5rem;
  padding: 0.35rem 0.6rem;
  border-radius: 6px;
  background: color-mix(in srgb, var(--tone) 11%, transparent);
  font-size: 0.87rem;
}

.note > span { flex: 1; }
.note > svg { flex: none; color: var(--tone); }
.note.good { --tone: var(--placed); }
.note.bad { --tone: var(--wasted); }
.note.idea { --tone: light-dark(#c98200, var(--surplus)); }
.note > button { flex: none; }
.tips { display: grid; gap: 0.4rem; }
.tips:empty { display: none; }

/* The axes that both charts share. */
.rule, .rule span, .size-tick, .cursor { position: absolute; }
.rule, .size-tick { font-size: 0.75rem; color: var(--muted-foreground); white-space: nowrap; }
.rule { inset-inline: 0; border-top: 1px solid color-mix(in srgb, var(--foreground) 11%, transparent); }
.rule span { right: calc(100% + 0.35rem); translate: 0 -50%; }
.size-tick { top: calc(100% + 0.2rem); translate: -50%; }
.cursor { inset-block: 0; border-left: 1px dashed var(--muted-foreground); }

/* On paper, the quote is its totals, its chart and its order. */
@media screen {
  .paper-only { display: none; }
}

@media print {
  :root { --background: white; font-size: 13px; print-color-adjust: exact; }
  body { background: none; }
  main, .bench, .panel { display: block; padding: 0; border: 0; }
  /* The table and the chart's last label reach a little past their panels. */
  main { padding-inline: 0.8rem; }
  #order, #pick-list { margin-top: 2.5rem; }
  :is(#order, #pick-list) td { height: 2.2rem; padding-block: 0.2rem; }
  :is(#order, #pick-list) td:nth-child(-n + 2) { white-space: normal; }
  .panel > * { margin-block: 0.8rem; }
  .parts, .tips, .screen-only { display: none; }
}
