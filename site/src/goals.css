/* This keeps its height as the score changes, so that no button moves from under a finger. */
.goals { display: flex; align-items: center; justify-content: space-between; gap: 0.4rem 1rem; padding: 0.5rem 1.25rem; transition: background 0.5s }
.score { flex: none; font-weight: 700 }
.thriving { background: #ffe27a; color: #473400 }

ul { position: relative; display: flex; gap: 0.35rem; max-width: 100%; margin: 0; padding: 0; overflow-x: auto; list-style: none }
li {
  display: flex; flex: none; align-items: center; gap: 0.25rem; padding: 0.25rem 0.55rem; border-radius: 1rem;
  background: var(--muted); font-size: 0.9rem; font-weight: 600;
}
.met { background: #d3f5d9; color: #14592a }

@media (max-width: 48rem) {
  .goals { flex-direction: column; align-items: start; padding-inline: 0.75rem }
}

@media (prefers-reduced-motion: no-preference) {
  .thriving li :global(img) { animation: dance 0.4s ease-in-out 8 alternate }
}

@keyframes dance { from { rotate: -15deg } to { rotate: 15deg } }
