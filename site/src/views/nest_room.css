header {
  display: flex;
  flex-wrap: wrap;
  align-items: center;
  gap: 8px 12px;
  margin: 4px 0 16px;
  padding: 10px 14px;
  border-radius: 12px;
  background: #ffffff0a;
}
.noise { display: flex; flex: 1 1 18rem; align-items: center; gap: 10px; margin: 0; }

.perches {
  display: grid;
  grid-template-columns: repeat(auto-fill, minmax(270px, 1fr));
  gap: 16px;
  outline: none;
}

.vacancy {
  display: grid;
  place-content: center;
  justify-items: center;
  gap: 10px;
  min-height: 120px;
  border: 1px dashed #ffffff30;
  border-radius: 14px;
  color: var(--muted-foreground);
}
.vacancy :global(svg) { width: 36px; height: 36px; stroke-width: 1.2; }

.empty { margin-top: 18vh; }
