.stage, .stage-rows { outline: none; }

/* This leaves room to scroll the last row clear of a toast. */
.stage { padding-bottom: 90px; }
.empty { margin-top: 18vh; }

.playbill { display: flex; flex-wrap: wrap; align-items: center; gap: 6px; margin-bottom: 10px; }
.playbill .caps { margin: 0 8px 0 0; }

.ticket {
  display: block;
  max-width: 12rem;
  padding: 5px 14px;
  overflow: hidden;
  border: 1px solid #ffffff1f;
  border-radius: 8px;
  background: var(--screen);
  color: var(--muted-foreground);
  font: italic 15px/22px var(--font-heading);
  text-overflow: ellipsis;
  white-space: nowrap;
}
.ticket[aria-pressed="true"] { border-color: var(--lamp); color: var(--lamp); }

/* It has the desk's wooden cheeks, with a velvet valance across the top. */
.theater {
  border-radius: 14px;
  border-inline: 12px solid #6b4029;
  background: linear-gradient(#ffffff08, #0002), var(--panel);
  box-shadow: inset 0 0 0 1px #0008, 0 18px 40px #0009;
}

.curtain {
  position: relative;
  isolation: isolate;
  display: grid;
  grid-template-columns: 36px minmax(0, 1fr) 36px;
  align-items: center;
  padding: 8px 14px 22px;
}
.curtain::before {
  content: "";
  position: absolute;
  z-index: -1;
  inset: 0;
  border-top: 3px solid #c99a45;
  background:
    radial-gradient(26px 16px at 50% 0, transparent 82%, #e0b458 86%) 50% 100% / 48px 16px repeat-x,
    linear-gradient(#0006, transparent 60%),
    linear-gradient(90deg, #54101f, #8c1f35 50%, #54101f) 50% 0 / 48px 100%;
  mask:
    linear-gradient(black, black) 0 0 / 100% calc(100% - 15px) no-repeat,
    radial-gradient(26px 16px at 50% 0, black 96%, transparent) 50% 100% / 48px 16px repeat-x;
}
.curtain button { color: #f3dcc0; }

.name {
  display: flex;
  grid-column: 2;
  align-items: center;
  justify-content: center;
  justify-self: center;
  gap: 4px;
  max-width: 100%;
  color: #e0b458;
}
.name input {
  field-sizing: content;
  width: auto;
  min-width: 6ch;
  padding: 0 10px;
  border-color: transparent;
  background: none;
  box-shadow: none;
  color: var(--lamp);
  font: italic 500 26px/38px var(--font-heading);
  text-align: center;
  text-overflow: ellipsis;
  text-shadow: 0 2px 4px #000a;
}
.name input:is(:hover, :focus) { background: #0005; }
.name :global(svg) { flex: none; }

footer {
  display: flex;
  flex-wrap: wrap;
  align-items: center;
  gap: 8px 14px;
  padding: 12px 14px;
  border-top: 1px solid #ffffff0d;
  box-shadow: 0 -1px #0006;
}
.hint { margin: 0; color: var(--muted-foreground); font-size: 13px; }

@media (max-width: 640px) {
  .playbill { padding: 0 4px; }
  .playbill .caps { flex-basis: 100%; }
  .theater { border-inline-width: 4px; }
  .curtain { grid-template-columns: 0 minmax(0, 1fr) 36px; padding-inline: 8px; }
  .name input { font-size: 22px; }
}
