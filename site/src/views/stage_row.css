.stage-row {
  display: grid;
  grid-template-columns: 112px 230px minmax(0, 1fr);
  align-items: center;
  gap: 8px 12px;
  padding: 10px 14px;
  border-top: 1px solid #ffffff0d;
  box-shadow: 0 -1px #0006;
}

.spot { display: block; width: 100%; overflow: visible; }
.boards { fill: #0006; transition: fill 0.4s; }

/* A creature is in the spotlight during its own bars. */
.beam { fill: var(--lamp); opacity: 0; filter: blur(7px); transition: opacity 0.4s; }
.lit .beam { opacity: 0.2; }
.lit .boards { fill: #ffe9a055; }
.spot :global(.creature) { opacity: 0.6; transition: opacity 0.4s; }
.lit .spot :global(.creature) { opacity: 1; }

header { display: flex; align-items: baseline; gap: 8px; }
header button { align-self: center; margin-left: auto; color: var(--muted-foreground); }
h3 { margin: 0; font: italic 500 20px/1.2 var(--font-heading); }
.title { margin: 0; color: var(--muted-foreground); font-size: 12px; line-height: 1.2; }

.meters { display: grid; grid-template-columns: minmax(0, 1fr) auto; align-items: center; gap: 10px; }
.meters button { box-shadow: inset 0 0 0 1px #ffffff1f, 0 1px 2px #0008; }

/* This keeps room for the advice, so that the bars stay still under a hand that's dragging. */
.needs { min-height: 32px; color: #7fd6a4; font-size: 12px; line-height: 16px; }
.needs.short { color: #ffb877; }
.needs p { margin: 0; }

.arrangement { display: grid; gap: 6px; }

.voices { display: grid; grid-template-columns: repeat(8, minmax(0, 1fr)); gap: 4px; }
.voice {
  position: relative;
  overflow: hidden;
  display: flex;
  align-items: center;
  justify-content: space-between;
  min-width: 0;
  min-height: 30px;
  padding: 0 8px;
  border: 1px dashed #ffffff30;
  border-radius: 6px;
  font-size: 12px;
  opacity: 1;
}
.voice[aria-pressed="true"] {
  border: 1px solid color-mix(in srgb, currentColor 45%, transparent);
  background: var(--screen);
}
.level { font: 700 15px var(--font-mono); }
.voice::before {
  content: "";
  position: absolute;
  inset: 0 auto 0 0;
  width: calc(var(--level) * 100% / 7);
  border-bottom: 2px solid;
  background: color-mix(in srgb, currentColor 16%, transparent);
  transition: width var(--glide) ease-out;
}
.voice[aria-pressed="false"] span { color: var(--muted-foreground); }
.voice[aria-pressed="false"] .label { text-decoration: line-through; }

@media (max-width: 1080px) {
  .stage-row { grid-template-columns: 96px minmax(0, 1fr); }
  .arrangement { grid-column: 1 / -1; }
}

@media (max-width: 640px) {
  .stage-row { column-gap: 6px; padding: 10px 8px; }
  .voices { gap: 2px; }
  .voice { flex-direction: column-reverse; justify-content: center; gap: 0; min-height: 42px; padding: 0; font-size: 10px; }
}
