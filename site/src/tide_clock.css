.tide-clock { display: flex; flex-wrap: wrap; align-items: center; gap: 0.75rem 1.25rem }
button { min-width: 9.5rem; min-height: 2.75rem }
.reading { display: grid; min-width: 5.5rem; line-height: 1.2; color: var(--muted-foreground) }
.reading b { font-size: 1.6rem; color: var(--foreground); font-variant-numeric: tabular-nums }

/* The slider lies unseen over the bars, so that pressing or dragging on them picks an hour. */
.dial { position: relative; flex: 1 1 18rem; border-radius: 4px }
.dial:has(:focus-visible) { outline: 2px solid var(--ring); outline-offset: 4px }
input { position: absolute; inset: 0; width: 100%; height: 100%; margin: 0; opacity: 0; cursor: ew-resize }

.bars { display: flex; align-items: end; gap: 2px; height: 2.75rem }
.bars div { position: relative; flex: 1; border-radius: 5px 5px 0 0; background: var(--water); opacity: 0.5 }
.bars .now { background: var(--primary); opacity: 1 }
.now::after {
  content: ""; position: absolute; left: calc(50% - 8px); bottom: -8px; width: 16px; height: 16px;
  border: 3px solid var(--primary); border-radius: 50%; background: var(--card); box-sizing: border-box;
}
.ticks { display: flex; padding-top: 6px; font-size: 0.75rem; color: var(--muted-foreground) }
.ticks span { flex: 1 }
