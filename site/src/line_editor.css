.editor {
  width: 48rem;
  max-width: calc(100vw - 1rem);
  max-height: 94dvh;
  margin-top: 3dvh;
  padding-bottom: 0;
  scroll-padding-bottom: 8rem;
}

form { display: grid; grid-template-columns: minmax(0, 1fr); gap: 0.9rem; max-width: none; }
.line-fields { display: grid; grid-template-columns: 1fr 1.8fr 1fr 1fr; gap: 0.4rem 0.75rem; }
.line-fields input { width: 100%; min-width: 0; }
.line-fields small { grid-column: 1 / -1; color: var(--muted-foreground); }
.part-tabs { display: flex; flex-wrap: wrap; align-items: center; gap: 0.5rem; }
.part-tabs > :global([role="tablist"]) { flex: 1 1 auto; min-width: 0; }

/* The buttons and any message stay in sight however long the price lists are. */
footer {
  position: sticky;
  bottom: 0;
  display: flex;
  flex-wrap: wrap;
  align-items: center;
  justify-content: end;
  margin: 0;
  padding-block: 0.75rem 1rem;
  background: var(--popover);
}

footer p { flex: 1 1 16rem; font-weight: 600; }

@media (width < 42rem) {
  .line-fields { grid-template-columns: 1fr 1fr; }
}
