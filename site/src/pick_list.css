/* Long text wraps, so that it can't push the counts out of sight. */
.designators, .wrapping-number {
  display: inline-block;
  max-width: 12rem;
  white-space: normal;
  overflow-wrap: break-word;
}

h2 { break-after: avoid; }
