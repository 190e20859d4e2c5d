/* Stop stays within reach, however far down the rows go. */
.transport { position: sticky; top: 0; z-index: 2; padding: 8px 14px; background: #2e2938f2; }

.loop { display: flex; align-items: center; gap: 6px; align-self: stretch; padding-inline: 4px; font-size: 13px; }

.tempo label { flex: 1; }
.tempo label input { width: 190px; }
.tempo > input { width: 56px; padding-inline: 0; font-family: var(--font-mono); text-align: center; }

@media (max-width: 820px) {
  .loop { flex-direction: column; justify-content: center; gap: 2px; min-width: 36px; padding: 0; font-size: 11px; line-height: 1; }
  .tempo label input { width: 110px; }
}
@media (max-width: 640px) {
  .transport { gap: 6px 4px; padding: 8px; }
  .download { margin-left: auto; }
  .tempo { flex: 1 1 55%; }
  .tempo, .tempo label { gap: 6px; }
  .tempo label input { flex: 1; width: 0; }
}
