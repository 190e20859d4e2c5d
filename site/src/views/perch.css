.perch {
  padding: 8px 16px 14px;
  border: 1px solid #ffffff14;
  border-radius: 14px;
  background:
    radial-gradient(150px 130px at 50% 110px, oklch(0.6 0.11 var(--hue) / 0.4), transparent),
    #1f1a27;
}
.singing { border-color: oklch(0.8 0.12 var(--hue)); box-shadow: 0 0 24px oklch(0.7 0.14 var(--hue) / 0.3); }

.perch > svg { display: block; width: 100%; height: 200px; overflow: visible; }
.cushion { fill: #0006; }
.snore { fill: #d9d0ea; font: italic 20px var(--font-heading); rotate: -8deg; }
.morsel { fill: var(--lamp); font-size: 30px; text-anchor: middle; translate: 0 -70px; }

h2 { margin: 0; font: italic 500 24px/1.2 var(--font-heading); text-align: center; }
.muted { margin: 0; font-size: 12px; text-align: center; }

.song {
  display: grid;
  grid-template-columns: 84px minmax(0, 1fr);
  align-items: center;
  gap: 12px;
  margin: 12px 0;
  padding: 8px;
  border-radius: 8px;
  background: var(--screen);
}
.song > span { height: 44px; }
.song p { display: grid; margin: 0; font-size: 14px; }
.song small { color: var(--muted-foreground); }

.condition { margin: 4px 0 10px; color: #ffb877; font-size: 13px; }
.condition.ready { color: #7fd6a4; }

footer { display: flex; gap: 6px; }

@media (prefers-reduced-motion: no-preference) {
  .snore { animation: drift 3s ease-in-out infinite alternate; }
  .morsel { animation: swallow 0.6s ease-in forwards; }
}
@keyframes drift { to { opacity: 0.3; translate: 4px -6px; } }
@keyframes swallow { 80% { opacity: 1; } to { opacity: 0; translate: 0 12px; } }
