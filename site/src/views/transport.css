.transport {
  display: flex;
  flex-wrap: wrap;
  align-items: center;
  gap: 8px;
  padding: 12px 14px;
}
.play { min-width: 100px; }

.counter {
  margin: 0 auto;
  color: var(--muted-foreground);
  font-size: 13px;
}
.counter b {
  display: inline-block;
  min-width: 3ch;
  color: var(--lamp);
  font: 700 18px var(--font-mono);
}

.tempo {
  display: flex;
  align-items: center;
  gap: 10px;
  color: var(--muted-foreground);
  font-size: 13px;
}
.tempo input { width: 130px; }
