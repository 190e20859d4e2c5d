header { display: flex; align-items: center; margin-bottom: 2px; }
header h3.caps { margin: 0 auto 0 0; }

.tray { display: grid; grid-template-columns: repeat(auto-fill, minmax(62px, 1fr)); gap: 4px; }
.tray button {
  display: grid;
  justify-items: center;
  gap: 3px;
  padding: 7px 0 4px;
  border: 1px solid transparent;
  border-radius: 8px;
  color: var(--muted-foreground);
  font-size: 12px;
}
.tray button[aria-pressed="true"] {
  border-color: var(--lamp);
  background: var(--screen);
  color: var(--foreground);
}

.egg {
  width: 30px;
  height: 38px;
  border-radius: 50% / 60% 60% 40% 40%;
  background:
    radial-gradient(circle at 66% 58%, #0002 3px, transparent 4px),
    radial-gradient(circle at 38% 76%, #0002 2px, transparent 3px),
    radial-gradient(circle at 34% 28%, oklch(0.95 0.04 var(--hue)), oklch(0.72 0.12 var(--hue)));
  transition: rotate 0.2s;
}
button:hover .egg { rotate: 12deg; }
