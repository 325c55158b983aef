.wish { display: flex; align-items: center; gap: 0.4rem; font-size: 0.9rem }

/* This keeps its width when the wish is granted, so that no button moves from under a finger. */
.badge { flex: none; justify-content: center; min-width: 4.2rem; margin-inline-start: auto; padding-inline: 0 }
