small, .readout { font-size: 0.82rem; font-weight: 400; color: var(--muted-foreground); }
.readout b { color: var(--foreground); }
h3 { position: relative; z-index: 1; width: fit-content; background: var(--card); margin: 0.6rem 0 0.35rem; font-size: 0.88rem; }

/* The labels are HTML, and the shapes stretch under them, so text is one size at any width. */
.plots { position: relative; margin: 0.6rem 1.1rem 1.3rem 2.6rem; cursor: crosshair; user-select: none; }
.stale .plots { opacity: 0.35; transition: opacity 0.2s 0.2s; }
.plot { position: relative; border-bottom: 1px solid var(--muted-foreground); }
.costs { height: clamp(12rem, 100vh - 38rem, 22rem); }
.surpluses { height: 3.2rem; }
svg { display: block; width: 100%; height: 100%; overflow: visible; }
.zero { bottom: 0; }

.placed { fill: color-mix(in srgb, var(--placed) 45%, var(--card)); }
.wasted { fill: color-mix(in srgb, var(--wasted) 70%, var(--card)); }
.surplus { fill: var(--surplus); }

polyline {
  fill: none;
  stroke: var(--foreground);
  stroke-width: 1.75;
  stroke-linejoin: round;
  vector-effect: non-scaling-stroke;
}

.dot {
  position: absolute;
  width: 0.7rem;
  height: 0.7rem;
  translate: -50% 50%;
  border: 2px solid var(--foreground);
  border-radius: 50%;
  background: var(--card);
}

.gap {
  position: absolute;
  inset-block: 0;
  display: grid;
  place-content: center;
  overflow: hidden;
  background: repeating-linear-gradient(135deg, var(--border) 0 1px, transparent 1px 7px);
}

.gap span { writing-mode: vertical-rl; font-size: 0.75rem; color: var(--muted-foreground); background: var(--card); }

@media print {
  .chart { break-inside: avoid; }
  .costs { height: 16rem; }

  /* The screen keeps an earlier curve until the next is ready, but on paper it would mislead. */
  .stale :is(.plots, .readout, figcaption .paper-only) { display: none; }
  .not-ready { margin-top: 0.6rem; }
}
