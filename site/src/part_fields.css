.identity { display: flex; flex-wrap: wrap; align-items: end; gap: 0.5rem 1rem; margin-bottom: 0.9rem; }
.number-field { flex: 1 1 14rem; }
.number-field input { text-transform: uppercase; }
.approval { padding-bottom: 0.45rem; }
.offers { display: grid; grid-template-columns: repeat(auto-fit, minmax(min(17rem, 100%), 1fr)); gap: 0.75rem; }

.offer {
  display: grid;
  grid-template-columns: 1fr 1fr;
  align-content: start;
  gap: 0.35rem 0.6rem;
  padding: 0.75rem;
  border: 1px solid var(--border);
  border-radius: 10px;
  background: var(--paper);
}

.off { border-style: dashed; background: none; }
.offer input[inputmode] { width: 100%; min-width: 0; }
.sold, small { grid-column: 1 / -1; }
.sold { font-weight: 700; }
.heading { margin-top: 0.4rem; }
small { color: var(--muted-foreground); }
