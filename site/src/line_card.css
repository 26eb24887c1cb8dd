.line {
  display: grid;
  grid-template-columns: minmax(0, 1fr);
  gap: 0.55rem;
  padding: 0.8rem 1rem;
  border: 1px solid var(--border);
  border-radius: 12px;
  background: var(--card);
  overflow-wrap: anywhere;
}

.short { border-color: var(--wasted); }
header { display: flex; align-items: start; gap: 0.25rem 0.75rem; }
hgroup { flex: 1; min-width: 0; }
h3 { font-size: 0.98rem; font-weight: 600; }
hgroup p, .which { font-size: 0.82rem; color: var(--muted-foreground); }

/* It's lettered like a board's silkscreen. */
.reference {
  margin-inline-end: 0.2rem;
  padding: 0.1rem 0.4rem;
  border-radius: 4px;
  background: light-dark(var(--mask), #17564c);
  color: white;
  font: 600 0.82rem ui-monospace, "DejaVu Sans Mono", monospace;
}

.cost { display: grid; justify-items: end; line-height: 1.3; }
.cost strong { font-size: 1.1rem; }
.cost small { color: var(--surplus-text); }

.purchases { display: flex; flex-wrap: wrap; gap: 0.25rem 1.75rem; margin: 0; padding: 0; }

/* A strip gets a reel's height, so that the cards hold still while the size is dragged. */
.purchases li { display: flex; flex-wrap: wrap; align-items: center; gap: 0 0.75rem; min-height: 3.9rem; margin: 0; }

.from-shelf > :global(svg) { width: 2rem; height: 2rem; color: var(--placed); }

.buttons { display: flex; margin: -0.3rem -0.5rem 0 0; color: var(--muted-foreground); }

@media (width < 36rem) {
  header { flex-wrap: wrap; align-items: center; }
  hgroup { flex-basis: 100%; }
  .cost { display: flex; flex: 1; flex-wrap: wrap; align-items: baseline; gap: 0 0.5rem; }
}
