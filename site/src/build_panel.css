.build-size {
  display: flex;
  flex-wrap: wrap;
  align-items: end;
  justify-content: space-between;
  gap: 0.6rem 1rem;
}

.build-size label input {
  width: 9.5rem;
  font-size: 1.6rem;
  font-weight: 700;
  padding-block: 0.15rem;
}

input:invalid { color: var(--wasted-text); }
input[type="range"] { flex: 1 0 100%; max-width: none; }

.shelf-switch { display: flex; flex-wrap: wrap; align-items: center; justify-content: space-between; gap: 0 1rem; }
.shelf-switch a { font-size: 0.87rem; }

.totals {
  display: flex;
  flex-wrap: wrap;
  justify-content: space-between;
  gap: 0.5rem 1.25rem;
}

dt { font-size: 0.8rem; color: var(--muted-foreground); }
dd { margin: 0; font-size: 1.45rem; font-weight: 700; letter-spacing: -0.02em; }
.in-surplus dd { color: var(--surplus-text); }
.in-waste dd { color: var(--wasted-text); }

@media screen and (width < 32rem) {
  .totals { display: grid; grid-template-columns: 1fr 1fr; }
}

@media print {
  .build-size, .shelf-switch { display: none; }
}
