.transport { padding: 12px 14px; }
.tempo input { width: 130px; }

@media (max-width: 640px) {
  .transport { gap: 6px; padding: 8px; }
  .tempo { flex: 1 1 60%; }
  .tempo input { flex: 1; width: 0; }
  .erase { margin-right: auto; }
}
