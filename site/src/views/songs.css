.songs {
  display: grid;
  grid-template-columns: repeat(auto-fill, minmax(100px, 1fr));
  gap: 8px;
  margin: 0;
  padding: 0;
  list-style: none;
}
li {
  margin: 0;
  padding: 6px 6px 4px;
  border: 1px solid #ffffff14;
  border-radius: 8px;
  background: var(--screen);
}
li.ahead { border-color: var(--lamp); }
button { display: block; width: 100%; padding: 0; }

.picture { display: block; height: 40px; }
.unknown { color: #8b8299; font: italic 26px/40px var(--font-heading); text-align: center; }
.title {
  display: block;
  padding-block: 3px;
  color: var(--muted-foreground);
  font-size: 11px;
  line-height: 14px;
  text-align: center;
}
button .title { color: var(--foreground); }
