.painter {
  display: flex; align-items: end; gap: 1px; height: 9rem; overflow: hidden;
  border-radius: 8px; background: var(--muted); cursor: crosshair; touch-action: none; user-select: none;
}
.painter div { flex: 1; border-radius: 3px 3px 0 0 }
