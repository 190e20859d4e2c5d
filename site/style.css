@import "stet/look";

@palette { color: #f5c95c }

:root {
  --font-heading: "Iowan Old Style", "Palatino Linotype", Palatino, Georgia, "Liberation Serif", serif;
  --font-mono: ui-monospace, Menlo, Consolas, "DejaVu Sans Mono", monospace;
  --room: #15111b;
  --panel: #2a2533;
  --screen: #0d0b12;
  --lamp: #ffe9a0;

  /* The look's grays are given the room's plum tint. */
  --secondary: light-dark(#f6f3f9, #332d3f);
  --accent: light-dark(#f6f3f9, #332d40);
  --input: light-dark(#6f6680, #9a91a8);
  --popover: light-dark(#fff, #241e2e);
  --muted-foreground: light-dark(#584f66, #b9b0c7);
}

body {
  background: radial-gradient(90rem 50rem at 15% 10%, #2b1d30, transparent 70%) var(--room);
}

.app {
  max-width: 1400px;
  min-height: 100dvh;
  margin: 0 auto;
  padding: 0 20px 20px;
  background: none;
}

.top {
  display: flex;
  flex-wrap: wrap;
  align-items: center;
  gap: 8px 24px;
  padding: 12px 0;
}
.tagline { margin: 0 auto 0 0; color: var(--muted-foreground); font: italic 16px var(--font-heading); }
.tools { display: flex; }
.top h1 { margin: 0; font: italic 500 26px var(--font-heading); }

.studio {
  display: grid;
  grid-template-columns: 340px minmax(0, 1fr);
  grid-template-rows: auto 1fr;
  align-items: start;
  gap: 10px 24px;
}

.bench { display: grid; gap: 14px; }

.caps {
  margin: 0 0 6px;
  color: var(--muted-foreground);
  font: 600 11px var(--font-sans);
  letter-spacing: 0.09em;
  text-transform: uppercase;
}

.thumbnail { display: block; width: 100%; height: 100%; }

[role="tablist"] { border: 0; box-shadow: none; }
[role="tabpanel"] { margin: 0; padding: 0; }

/* A toast goes over the egg, where it's not in the way of a hand. */
.toasts { --toasts-inset: 60px auto auto 1rem; }

/* On the stage, that would hide the pieces and Play. */
.app:has(.stage) .toasts { --toasts-inset: auto 1rem 1rem auto; }

/* The stage's buttons stay at the top of the window, so the focus is kept clear of them. */
html:has(.theater) { scroll-padding-top: 100px; }

/* The desk has a wooden cheek at each side. */
.console {
  display: grid;
  grid-area: 1 / 2 / 3;
  grid-template-rows: auto auto auto 1fr;
  min-height: min(100dvh - 84px, 860px);
  grid-template-columns: minmax(0, 1fr);
  border-radius: 14px;
  border-inline: 12px solid #6b4029;
  background: linear-gradient(#ffffff08, #0002), var(--panel);
  box-shadow: inset 0 1px #ffffff1a, inset 0 0 0 1px #0008, 0 18px 40px #0009;
}

/* The desk and the stage each have this row of buttons, and their own sheets have what differs. */
.transport { display: flex; flex-wrap: wrap; align-items: center; gap: 8px; }
.play { min-width: 100px; }
.counter { margin: 0 auto; }
.counter b { display: inline-block; min-width: 3ch; color: var(--lamp); font: 700 18px var(--font-mono); }
.tempo, .tempo label { display: flex; align-items: center; gap: 10px; }
.counter, label.tempo, .tempo label { color: var(--muted-foreground); font-size: 13px; }

.console button, .theater .transport button, .theater footer > button { box-shadow: inset 0 0 0 1px #ffffff1f, 0 1px 2px #0008; }
button:enabled:hover { filter: brightness(1.15); }

@media (max-width: 1080px) {
  .tagline { display: none; }
  .tools { margin-left: auto; }
  .studio { grid-template-columns: minmax(0, 1fr); }
  .console { grid-area: auto; min-height: 0; }
  .bench { margin-top: 8px; }
}

@media (max-width: 640px) {
  .app { padding: 0 6px 20px; }
  .top { gap: 0 8px; padding: 6px 4px; }
  .top h1 { flex: 1; font-size: 16px; line-height: 1.1; }
  .tools { margin: 0; }
  [role="tablist"] { gap: 10px; }
  [role="tab"] { padding-inline: 0; font-size: 13px; }
  .console { border-inline-width: 4px; }
  .play { min-width: 88px; }
  .counter { order: 1; margin: 0; }
  .tempo { order: 2; }
  .bench { padding: 0 6px; }
}
