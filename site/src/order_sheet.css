.order-total {
  text-align: end;
  color: var(--muted-foreground);
}

.order-total strong {
  margin-inline-start: 0.5rem;
  font-size: 1.35rem;
  color: var(--foreground);
}

small { color: var(--surplus-text); }

@media (width < 36rem) {
  h2 { flex-basis: 100%; }
}
