.crossing { width: min(740px, 100vw - 16px); max-width: none; max-height: calc(100dvh - 16px); background: #1f1a27; }
h2 { margin: 0; font: italic 500 24px var(--font-heading); }
.muted { margin: 2px 0 0; font-size: 13px; }

.family { display: grid; grid-template-columns: repeat(3, minmax(0, 1fr)); gap: 12px; margin: 12px 0; }
.member { display: grid; align-content: start; justify-items: center; gap: 4px; padding: 8px; text-align: center; }
.member:last-child { grid-column: 3; }
.member select { width: 100%; max-width: 160px; }
.child { border-radius: 12px; background: var(--screen); }
.portrait { width: 100%; max-height: 116px; overflow: visible; }
.preview { width: 100%; max-width: 140px; height: 32px; }
.need { color: #ffb877; }
.need.ready { color: #7fd6a4; }

.genes { display: grid; grid-template-columns: 1fr 72px 1fr; align-items: center; gap: 4px; }
.genes b { font: italic 600 15px var(--font-heading); text-align: center; }
.genes button { flex-wrap: wrap; gap: 0 10px; border: 1px solid transparent; background: #ffffff08; }
.genes button[aria-pressed="false"] > span { opacity: 0.55; }
.genes button[aria-pressed="true"] { border-color: var(--lamp); background: var(--screen); }

footer { display: flex; flex-wrap: wrap; align-items: center; justify-content: end; gap: 8px; margin-top: 14px; }
footer p { flex: 1 1 12rem; margin: 0; color: #ffb877; font-size: 13px; }

@media (max-width: 640px) {
  .family { gap: 0; }
  .member { padding: 4px; }
  .source { display: none; }
  footer p { flex-basis: 100%; }
}
