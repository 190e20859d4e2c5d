.caption {
  margin: 8px 14px 0;
  color: var(--muted-foreground);
  font-size: 12px;
  text-align: center;
}
svg { display: block; width: 100%; }

.cable path {
  fill: none;
  stroke: currentColor;
  opacity: calc(0.22 + var(--signal) * 0.73);
  transition: opacity var(--glide);
}
.suppresses path { stroke-dasharray: 5 4; }
.cable circle { fill: var(--screen); stroke: currentColor; stroke-width: 1.2; }
.cable text { fill: currentColor; font: 700 12px var(--font-mono); text-anchor: middle; }
.outlet { fill: var(--screen); stroke-width: 4; }

.choosing .cable:not(.chosen) path { opacity: 0.09; }
.chosen path { opacity: 1; }

@media (max-width: 640px) {
  /* Two lines are kept for it, so that the faders don't move under a finger as its words change. */
  .caption { height: 2lh; overflow: hidden; }
}
