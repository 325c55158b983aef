.scroller { overflow-x: auto }
.stage {
  display: grid;
  grid-template-columns: repeat(var(--columns), minmax(0, 1fr));
  min-width: max(52rem, var(--columns) * 1.4rem);
}
.scene { grid-area: 1 / 1 / 2 / -1 }

.stretch { display: contents }
.bounds, .tag { grid-column: var(--first) / span var(--span) }
.bounds { grid-row: 1; scroll-margin: 0 2.5rem 8rem; border-left: 1px dashed #51708a66 }
.bounds.own { border: 3px solid var(--stretch); border-bottom: 0; border-radius: 10px 10px 0 0; margin-top: 6px; background: #ffffff1a }
.tag {
  grid-row: 2; padding: 0.15rem 0.3rem; border-radius: 0 0 10px 10px;
  background: var(--stretch); color: #fff; font-size: 0.9rem;
  display: flex; justify-content: center; overflow: hidden; white-space: nowrap;
}
.tender { overflow: hidden; text-overflow: ellipsis }
.number { flex: none; white-space: pre }

.spot {
  grid-area: 1 / var(--first); display: flex; align-items: end; justify-content: center;
  height: 100%; min-width: 0; padding: 0; border-radius: 0; color: #5d4519; font-size: 0.75rem; line-height: 1.4;
  outline-offset: -2px; user-select: none;
}
.spot:hover { background: #ffffff2e }
.spot[aria-pressed=true] { background: #ffffff26; box-shadow: inset 0 0 0 2px #fff; font-weight: 700 }
.draggable { cursor: grab; touch-action: pan-y }
.draggable:active { cursor: grabbing }

.rock-buttons { grid-area: 3 / var(--first); display: flex; flex-wrap: wrap; gap: 2px; padding: 6px 2px 2px }
.rock-buttons button { flex: 1 1 100%; min-width: 0; min-height: 0; height: 2rem; padding: 0; border-radius: 8px }
.rock-buttons button:first-child { border-color: transparent; background: #56616e; color: #fff }

/* A finger needs wider columns, so the shore scrolls sideways. */
@media (pointer: coarse), (max-width: 48rem) {
  .stage { min-width: max(52rem, var(--columns) * 2.1rem) }
  .rock-buttons button { height: 2.5rem }
}

.fit { display: none }

@media (max-width: 64rem) {
  .fit { display: flex; width: 100% }
  .fitted .stage { min-width: 0 }
  .fitted .rock-buttons { display: none }
  .fitted .spot { font-size: 0 }
  .fitted .tag { font-size: 0.7rem }
}
