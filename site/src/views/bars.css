.bars {
  display: grid;
  grid-template-columns: repeat(32, minmax(0, 1fr));
  padding: 4px;
  border-radius: 8px;
  background: var(--screen);
  box-shadow: inset 0 2px 8px #000, 0 1px #ffffff14;
  user-select: none;
}

.cell {
  position: relative;
  display: block;
  min-width: 0;
  height: 62px;
  min-height: 0;
  padding: 3px 0;
  border-radius: 0;
  box-shadow: inset 1px 0 #ffffff12;
  color: #8b8299;
  font: 10px var(--font-mono);
  text-align: center;
  touch-action: pan-y pinch-zoom;
}
.cell:nth-child(4n + 1) { box-shadow: inset 1px 0 #ffffff30; }
.cell:hover { background: #ffffff12; }
.cell:focus-visible { z-index: 1; }
.cell[aria-pressed="true"] {
  border-block: 2px solid oklch(0.8 0.12 var(--hue));
  background: oklch(0.6 0.11 var(--hue) / 0.22);
}

/* This is the playhead. */
.here::after {
  content: "";
  position: absolute;
  inset: -4px auto -4px calc((var(--beat) + 0.5) * 100% / 8 - 1px);
  z-index: 1;
  width: 2px;
  background: var(--lamp);
  box-shadow: 0 0 6px var(--lamp);
}

svg { display: block; width: 100%; height: 100%; pointer-events: none; }

/* The bars go onto more lines, so that each is wide enough for a finger. */
@media (max-width: 1080px) {
  .bars { grid-template-columns: repeat(16, minmax(0, 1fr)); row-gap: 4px; }
  .cell { height: 46px; }
}
@media (max-width: 640px) {
  .bars { grid-template-columns: repeat(8, minmax(0, 1fr)); }
  .cell { height: 38px; padding: 1px 0; }
}
