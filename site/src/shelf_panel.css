h2 small { font-size: 0.82rem; font-weight: 400; color: var(--muted-foreground); }

/* A long part number wraps, so that it can't push the buttons out of sight. */
.part-number { white-space: normal; overflow-wrap: anywhere; }
