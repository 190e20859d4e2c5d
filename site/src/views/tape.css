.tape {
  display: grid;
  grid-template-columns: auto minmax(0, 1fr);
  gap: 4px 10px;
  margin: 0 14px;
  padding: 22px 12px 6px;
  border-radius: 10px;
  background: var(--screen);
  box-shadow: inset 0 2px 8px #000, 0 1px #ffffff14;
}

.names {
  display: grid;
  align-items: end;
  margin: 0;
  padding: 0;
  list-style: none;
  font-size: 11px;
  line-height: 1.2;
}
.names li { margin: 0; }

.reel { position: relative; }
svg { display: block; width: 100%; height: clamp(128px, 20vh, 220px); }

.future { fill: var(--screen); opacity: 0.68; }
.playhead { fill: #ffffff38; }
rect.touch { fill: white; }
rect.moment {
  fill: #ffe9a066;
  stroke: var(--lamp);
  stroke-width: 1px;
  vector-effect: non-scaling-stroke;
}

.bracket {
  position: absolute;
  top: -9px;
  height: 6px;
  margin: 0;
  border: 1px solid #9a91a8;
  border-bottom: 0;
  color: #c4bcd0;
  font-size: 11px;
  line-height: 1;
}
.bracket span {
  position: absolute;
  top: -7px;
  left: 50%;
  padding: 0 5px;
  translate: -50%;
  background: var(--screen);
}

/* An unseen slider lies over the tape, so that a pointer or the keys can move the playhead. */
input {
  position: absolute;
  inset: 0 auto 0 0;
  height: 100%;
  min-width: 0;
  margin: 0;
  padding: 0;
  appearance: none;
  opacity: 0;
  cursor: ew-resize;
}
input::-webkit-slider-thumb { width: var(--beat); appearance: none; }
input::-moz-range-thumb { width: var(--beat); border: 0; }
.reel:has(input:focus-visible) { outline: 2px solid var(--ring); outline-offset: 2px; }

.legend {
  display: flex;
  grid-column: 2;
  justify-content: end;
  gap: 16px;
  margin: 0;
  color: var(--muted-foreground);
  font-size: 11px;
}
.legend span { display: flex; align-items: center; gap: 6px; }
.legend span::before { content: ""; width: 10px; }
.legend .moment::before { height: 10px; border: 1px solid var(--lamp); background: #ffe9a066; }
.legend .touch::before { height: 3px; background: white; }

@media (max-width: 640px) {
  .tape { gap: 2px 4px; margin: 0 6px; padding: 20px 6px 4px; }
  .names { font-size: 9px; }
  svg { height: 104px; }
}
