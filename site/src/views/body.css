.creature {
  --skin: oklch(0.86 0.085 var(--hue));
  --trim: oklch(0.68 0.15 var(--trim-hue));
  --ink: #2a1a30;
}

.body-part, .torso { transition: transform var(--glide) ease-in-out; }

/* A part takes on more of its fader's color as that rises. */
.body-part path {
  fill: color-mix(in oklch, currentColor calc(10% + var(--level) * 7%), var(--trim));
  stroke: var(--ink);
  stroke-width: 1.6;
  stroke-linejoin: round;
}

.torso { transform: scale(calc(0.94 + var(--level) * 0.022), calc(1 + var(--level) * 0.004)); }
.torso path { fill: var(--skin); stroke: var(--ink); stroke-width: 1.8; }
.torso .markings { fill: none; stroke: var(--trim); stroke-width: 5; stroke-linecap: round; }
.torso ellipse { opacity: calc(0.15 + var(--level) * 0.1); transition: opacity var(--glide); }

.part-feet { transform: rotate(calc(var(--level) * -5deg)) scale(calc(0.85 + var(--level) * 0.06)); }
.part-tail { transform: rotate(calc(40deg - var(--level) * 7deg)) scale(calc(0.7 + var(--level) * 0.06)); }
.part-wings { transform: rotate(calc(35deg - var(--level) * 8deg)) scale(calc(0.5 + var(--level) * 0.075)); }
.part-ears { transform: rotate(calc(80deg - var(--level) * 8deg)) scale(calc(0.7 + var(--level) * 0.05)); }
.part-crest { transform: scale(calc(0.7 + var(--level) * 0.05), calc(0.4 + var(--level) * 0.13)); }

.part-throat { transform: scale(calc(0.6 + var(--level) * 0.05), calc(0.12 + var(--level) * 0.12)); }
.part-throat path { fill: var(--ink); stroke: color-mix(in oklab, currentColor 70%, var(--ink)); stroke-width: 2.4; }

.part-lantern { transform: scale(calc(0.7 + var(--level) * 0.1)); }
.part-lantern path { fill: currentColor; stroke: currentColor; stroke-opacity: 0.3; stroke-width: calc(var(--level) * 1.4px); }
.stalk { fill: none; stroke: var(--skin); stroke-width: 2.5; stroke-linecap: round; }

.eye { fill: var(--ink); }
.lid { fill: none; stroke: var(--ink); stroke-width: 2.4; stroke-linecap: round; }
.cheek { fill: #ff6f9155; }

@media (prefers-reduced-motion: no-preference) {
  .blink { animation: blink 5s calc(var(--hue) * -13ms) infinite; }
}
@keyframes blink {
  0%, 94%, 100% { transform: none; }
  97% { transform: scaleY(0.1); }
}
