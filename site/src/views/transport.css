.transport {
  display: flex;
  flex-wrap: wrap;
  align-items: center;
  gap: 8px;
  padding: 12px 14px;
}
.play { min-width: 100px; }

.counter {
  margin: 0 auto;
  color: var(--muted-foreground);
  font-size: 13px;
}
.counter b {
  display: inline-block;
  min-width: 3ch;
  color: var(--lamp);
  font: 700 18px var(--font-mono);
}

.tempo {
  display: flex;
  align-items: center;
  gap: 10px;
  color: var(--muted-foreground);
  font-size: 13px;
}
.tempo input { width: 130px; }

@media (max-width: 640px) {
  .transport { gap: 6px; padding: 8px; }
  .play { min-width: 88px; }
  .tempo { flex: 1 1 60%; order: 2; }
  .tempo input { flex: 1; width: 0; }
  .counter { order: 1; margin: 0; }
  .erase { margin-right: auto; }
}
