.goals { display: flex; align-items: center; justify-content: space-between; gap: 0.4rem 1rem; padding: 0.5rem 1.25rem; transition: background 0.5s }
.score { flex: none; font-weight: 700; line-height: 1.25 }
.granted { display: block }
.thriving { background: #ffe27a; color: #473400 }

ul { display: flex; flex-wrap: wrap; gap: 0.35rem; margin: 0; padding: 0; list-style: none }

/* A chip keeps its width as the score changes, so that no button moves from under a finger. */
button {
  position: relative; display: flex; align-items: center; justify-content: center; gap: 0.2rem; width: 4.9rem;
  padding: 0.25rem 0; border-radius: 1rem; background: var(--muted); color: inherit; font-size: 0.85rem; font-weight: 600;
}
button[aria-pressed=true] { box-shadow: 0 0 0 3px var(--primary) }
li :global(svg) { position: absolute; top: -4px; right: -3px; width: 15px; height: 15px; padding: 2px; border-radius: 50%; background: #1d7a3a; color: #fff; stroke-width: 4 }
.met button { background: #d3f5d9; color: #14592a }

@media (max-width: 48rem) {
  .goals { flex-direction: column; align-items: start; padding-inline: 0.6rem }
}

@media (prefers-reduced-motion: no-preference) {
  .thriving li :global(img) { animation: dance 0.4s ease-in-out 8 alternate }
}

@keyframes dance { from { rotate: -15deg } to { rotate: 15deg } }
