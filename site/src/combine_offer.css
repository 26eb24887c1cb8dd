.combine-offer {
  display: grid;
  grid-template-columns: minmax(0, 1fr);
  gap: 0.35rem;
  padding-top: 0.55rem;
  border-top: 1px solid var(--border);
  font-size: 0.87rem;
}

.action { display: flex; flex-wrap: wrap; align-items: center; gap: 0.25rem 0.75rem; }
