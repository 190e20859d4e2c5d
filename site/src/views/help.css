.help { width: min(620px, 100vw - 16px); max-width: none; background: #1f1a27; }
h2 { font: italic 500 24px var(--font-heading); outline: none; }
ol { display: grid; gap: 8px; }
b { color: var(--lamp); }
.help :global(dl.shortcuts) { font-size: 13px; }
.help h3 { margin-top: 20px; }
footer { display: flex; justify-content: end; }
