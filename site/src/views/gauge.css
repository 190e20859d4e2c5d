.gauge {
  display: grid;
  grid-template-columns: 36px 1fr 38px;
  align-items: center;
  gap: 8px;
  font-size: 13px;
  line-height: 22px;
}
.figure { font-variant-numeric: tabular-nums; text-align: right; }
.bar { position: relative; height: 8px; border-radius: 4px; background: var(--screen); }
.bar span { display: block; height: 100%; border-radius: 4px; background: #7fd6a4; transition: width 0.5s linear; }
.low .bar span { background: #ffa552; }

/* This mark is where a creature has enough to be crossed, or to sing its part. */
.bar::after { content: ""; position: absolute; inset: -3px auto -3px min(var(--wanted), 100%); width: 1px; background: #fff8; }
