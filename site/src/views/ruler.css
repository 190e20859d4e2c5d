/* The first column is as wide as a row's picture and words, in stage_row.css. */
.ruler {
  display: grid;
  grid-template-columns: 354px minmax(0, 1fr);
  align-items: center;
  gap: 12px;
  padding: 0 14px 4px;
}
p { margin: 0; color: var(--muted-foreground); font-size: 12px; text-align: right; }

/* There's a mark for each bar. */
.track {
  margin: 0 4px;
  background: linear-gradient(90deg, #ffffff38 1px, transparent 0) 0 50% / calc(100% / 32) 12px repeat-x;
}

/* The thumb's middle goes from the middle of the first beat to the middle of the last. */
input {
  display: block;
  width: calc(var(--share) * 100% - 100% / 256 + 16px);
  min-width: 0;
  max-width: none;
  margin: 0 0 0 calc(100% / 512 - 8px);
  cursor: ew-resize;
}
input:disabled { visibility: hidden; }

@media (max-width: 1080px) {
  .ruler { grid-template-columns: auto minmax(0, 1fr); }
  .track { background: none; }
  input { width: 100%; height: 32px; margin: 0; }
}
@media (max-width: 640px) {
  .ruler { padding-inline: 8px; }
}
