.incubator { text-align: center; }

svg { display: block; width: 100%; max-height: 38vh; overflow: visible; }

stop { stop-color: oklch(0.72 0.17 var(--hue)); }
.halo {
  opacity: calc(0.28 + var(--loudness) * 0.34);
  transition: opacity var(--glide);
}

.embryo {
  opacity: 0.92;
  transform: translateY(14px) rotate(-14deg) scale(var(--size));
  transition: transform 0.7s cubic-bezier(0.3, 1.5, 0.6, 1), opacity 0.7s;
}
.hatched .embryo { opacity: 1; transform: translateY(6px) scale(var(--size)); }

.shell {
  fill: oklch(0.88 0.07 var(--hue));
  fill-opacity: 0.16;
  transition: transform 0.9s ease-out, fill-opacity 0.9s;
}
.hatched .upper { fill-opacity: 0; transform: translate(90px, -70px) rotate(50deg) scale(0.6); }
.hatched .lower { fill-opacity: 0.9; transform: translate(-122px, 92px) rotate(-22deg) scale(0.3); }

.gloss { fill: none; stroke: oklch(0.92 0.06 var(--hue)); stroke-width: 2; transition: opacity 0.2s; }
.shine { stroke: #fff8; stroke-width: 7; stroke-linecap: round; }
.hatched .gloss { opacity: 0; }

h2 { margin: 4px 0 0; font: italic 500 28px/1.2 var(--font-heading); }

.lineage { margin: 0 0 8px; color: var(--muted-foreground); font-size: 12px; }

/* This keeps its height, so that what's below it stays still as the words change. */
.report { min-height: 66px; }
.report p { margin: 0; text-wrap: balance; }
.outlook { font-size: 14px; font-weight: 600; }
.tipped .outlook { color: var(--lamp); }
.report .advice { margin-top: 4px; color: var(--muted-foreground); font-size: 13px; }

.keep { min-height: 36px; }

/* On a narrow screen the words go beside the egg, so that both can be seen along with the faders. */
@media (max-width: 1080px) {
  .incubator {
    display: grid;
    grid-template-columns: clamp(116px, 24vw, 190px) minmax(0, 1fr);
    align-items: center;
    column-gap: 10px;
    text-align: left;
  }
  h2 { font-size: 22px; }
  .lineage { margin-bottom: 4px; }

  /* Keeping takes the place of the advice, as there's no room for both. */
  .words { height: 146px; }
  .report { min-height: 0; }
  .keep { min-height: 0; margin-top: 6px; }
  .words:has(button) .advice { display: none; }
}

/* The tape's last message says as much, and needs the room. */
@media (max-width: 359px) {
  .ran-out .outlook { display: none; }
}

@media (prefers-reduced-motion: reduce) {
  .embryo, .shell { transition: none; }
}
