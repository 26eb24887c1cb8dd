.why { width: 50rem; max-width: calc(100vw - 1rem); }
header { display: flex; align-items: start; justify-content: space-between; }
h3 { font-size: 0.9rem; }
small { color: var(--muted-foreground); }
.note { margin-bottom: 0.6rem; }

.way-mix { --way: color-mix(in srgb, var(--placed) 45%, transparent); --thickness: 7px; }
.way-tape { --way: light-dark(#7c3aed, #b99cfb); --thickness: 2px; }
.way-reels { --way: var(--foreground); --thickness: 2px; }

.ways { display: grid; grid-template-columns: repeat(auto-fit, minmax(12rem, 1fr)); gap: 0.6rem; padding: 0; }

.way {
  --reel-size: 3rem;
  display: grid;
  align-content: start;
  gap: 0.2rem;
  margin: 0;
  padding: 0.7rem;
  border: 1px solid var(--border);
  border-radius: 10px;
}

.way.way-mix { border-color: var(--placed); box-shadow: 0 0 0 1px var(--placed); }

/* Each heading doubles as the chart's legend. */
.way h3 { display: flex; align-items: center; gap: 0.5rem; }
.way h3::before { content: ""; width: 1.4rem; border-top: var(--thickness) solid var(--way); }
.way-tape h3::before { border-top-style: dashed; }
.price strong { font-size: 1.3rem; }
.pictures { display: flex; flex-wrap: wrap; align-items: center; gap: 0.4rem; min-height: 3rem; }

.staircase { position: relative; height: 16rem; margin: 1.2rem 1.2rem 1.4rem 3.4rem; border-bottom: 1px solid var(--muted-foreground); }
svg { display: block; width: 100%; height: 100%; overflow: visible; }

polyline {
  fill: none;
  stroke: var(--way);
  stroke-width: var(--thickness);
  stroke-linejoin: round;
  vector-effect: non-scaling-stroke;
}

polyline.way-tape { stroke-dasharray: 5 3; }
