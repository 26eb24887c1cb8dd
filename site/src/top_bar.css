/* The lower edge is a length of carrier tape, with its sprocket holes. */
.top-bar {
  display: flex;
  flex-wrap: wrap;
  align-items: center;
  gap: 0.6rem 0.8rem;
  padding: 0.7rem max(clamp(0.6rem, 2vw, 1.5rem), 50% - 44.5rem) calc(0.7rem + 12px);
  color: white;
  background:
    radial-gradient(circle, var(--paper) 2.4px, var(--gold) 3px) 0 100% / 16px 12px repeat-x,
    var(--mask);
}

.logo { --reel-size: 2.7rem; --card: var(--mask); }
hgroup { flex: 1 1 15rem; }
h1 { font-size: 1.3rem; line-height: 1.15; }
hgroup p { margin: 0; font-size: 0.85rem; color: #b5d6cf; }
.tools { display: flex; flex-wrap: wrap; align-items: center; gap: 0.25rem; background: none; }
input { width: clamp(9rem, 36vw, 14rem); background: #ffffff14; border-color: #ffffff70; font-weight: 600; }

@media print {
  .top-bar { display: none; }
}

@media (width < 36rem) {
  .tools { flex: 1 1 100%; flex-wrap: nowrap; gap: 0; }
  input { flex: 1; width: 0; min-width: 0; }
}
