.order-total {
  text-align: end;
  color: var(--muted-foreground);
}

.order-total strong {
  margin-inline-start: 0.5rem;
  font-size: 1.35rem;
  color: var(--foreground);
}

small { color: var(--surplus-text); }

/* Long text wraps, so that it can't push the quantities and amounts out of sight. */
.designators, .wrapping-number {
  display: inline-block;
  max-width: 14rem;
  white-space: normal;
  overflow-wrap: break-word;
}

@media print {
  .designators { max-width: 8rem; }
  .stock-warnings { display: grid; gap: 0.3rem; }
}

@media (width < 36rem) {
  .wrapping-number { max-width: 12rem; }
  h2 { flex-basis: 100%; }
}
