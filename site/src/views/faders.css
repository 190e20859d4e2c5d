.strips {
  display: grid;
  grid-template-columns: repeat(8, minmax(0, 1fr));
}

.strip {
  display: grid;
  grid-template-rows: auto 1fr auto auto;
  gap: 8px;
  padding-top: 8px;
  border-left: 1px solid #ffffff0d;
  box-shadow: -1px 0 #0006;
  transition: background-color 0.2s;
  user-select: none;
}
.strip:first-child { border-left: 0; box-shadow: none; }
.strip.sensitive { background-color: #fff3c41a; }
.strip.held { background-color: color-mix(in srgb, currentColor 13%, transparent); }

.lamp {
  width: min(72px, 88%);
  height: 18px;
  margin: 0 auto;
  overflow: hidden;
  border-radius: 9px;
  background: #0005;
  box-shadow: inset 0 1px 2px #000a;
  color: #2b2205;
  font: 700 11px/18px var(--font-sans);
  text-align: center;
}
.sensitive .lamp { background: var(--lamp); box-shadow: 0 0 18px 2px #ffe9a088; }

/* The cap is a fifth of the fader's height, and travels through the rest. */
.fader {
  position: relative;
  min-height: 180px;
  border-radius: 6px;
  cursor: grab;
  touch-action: none;
}
.held .fader { cursor: grabbing; }
.fader[aria-readonly="true"] { cursor: default; }

/* These are the scale's marks, one for each level. */
.fader::before {
  content: "";
  position: absolute;
  inset: 10% calc(50% - min(30px, 42%)) calc(10% - 1px);
  background: linear-gradient(#ffffff26 1px, transparent 0) 0 0 / 100% calc((100% - 1px) / 7);
}

.slot {
  position: absolute;
  inset: 8% calc(50% - 4px);
  border-radius: 4px;
  background: #07060a;
  box-shadow: 0 0 0 5px var(--panel), 0 1px 0 5px #ffffff0a;
}
.glow {
  position: absolute;
  inset: auto 2px 2px;
  height: calc(var(--level) * 95% / 7);
  border-radius: 2px;
  background: currentColor;
  box-shadow: 0 0 10px currentColor;
  transition: height var(--glide) ease-out;
}

.cap {
  position: absolute;
  bottom: calc(var(--level) * 80% / 7);
  left: 50%;
  display: grid;
  place-items: center;
  width: min(44px, 80%);
  height: 20%;
  translate: -50%;
  border-radius: 6px;
  background:
    linear-gradient(#fff9, transparent 12%, #0002 22%, transparent 55%, #fff5 80%, #0005),
    currentColor;
  box-shadow: 0 6px 8px #0009, 0 1px 1px #000;
  font: 700 15px var(--font-mono);
  -webkit-text-fill-color: #1b1420;
  transition: bottom var(--glide) ease-out;
}
.held .cap { outline: 2px solid white; outline-offset: 2px; }
.held :is(.cap, .glow) { transition-duration: 60ms; }

.latch {
  justify-self: center;
  gap: 5px;
  width: min(72px, 88%);
  min-height: 28px;
  padding: 0;
  font-size: 12px;
}
.latch[aria-pressed="true"] { background: white; color: #1b1420; }
.latch kbd { padding: 0; border: 0; background: none; color: inherit; opacity: 0.6; }

/* The channels are labeled on a strip of masking tape. */
.scribble {
  display: grid;
  margin: 0 0 12px -1px;
  padding: 5px 0;
  background: #e9dcbc;
  color: #33271a;
  font: italic 15px/1.1 var(--font-heading);
  text-align: center;
}
.scribble small { color: #63523c; font-size: 12px; }

@media (max-width: 640px) {
  .fader { min-height: 160px; }
  .lamp { font-size: 8px; }
  .latch { min-height: 36px; font-size: 11px; }
  .latch kbd { display: none; }
  .scribble { font-size: 11px; }
  .scribble small { font-size: 10px; }
}
