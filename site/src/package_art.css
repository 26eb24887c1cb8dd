.placed { --fate: var(--placed); }
.wasted { --fate: var(--wasted); }
.surplus { --fate: var(--surplus); }

.packages { display: flex; align-items: center; gap: 0.3rem; flex: none; }
.batch { position: relative; }
svg { display: block; }

.reel { --flange: light-dark(#e2e0d9, #3d4542); width: var(--reel-size, 3.9rem); }
.flange { fill: var(--flange); stroke: light-dark(#aaa79d, #69736f); stroke-width: 1; }
.wound { fill: none; stroke: var(--fate); stroke-width: 16; }
.turn { fill: none; stroke: #0003; stroke-width: 0.4; }
.spoke { stroke: var(--flange); stroke-width: 3.5; opacity: 0.55; }
.arbor { stroke: var(--card); stroke-width: 2; }
.hole { fill: var(--card); }
.carrier { fill: var(--fate); }
.pocket { fill: #0006; }

.count {
  position: absolute;
  inset: auto -0.2rem -0.1rem auto;
  padding-inline: 0.35rem;
  border-radius: 1rem;
  background: var(--foreground);
  color: var(--background);
  font-size: 0.75rem;
  font-weight: 700;
}

.legend {
  display: flex;
  flex-wrap: wrap;
  gap: 0.1rem 0.9rem;
  margin: 0;
  padding: 0;
  list-style: none;
  font-size: 0.8rem;
  color: var(--muted-foreground);
}

.legend li { display: flex; align-items: center; gap: 0.35rem; margin: 0; }
.legend li::before { content: ""; width: 0.7rem; height: 0.7rem; border-radius: 2px; background: var(--fate); }
