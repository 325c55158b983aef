.creatures { display: grid; grid-template-columns: repeat(auto-fill, minmax(min(21rem, 100%), 1fr)); gap: 0.75rem; margin: 0; padding: 0; list-style: none }
.creatures li { display: flex; align-items: center; gap: 0.9rem; padding: 0.9rem }
.portrait { --sprite-size: 3rem; display: flex; flex: none; padding: 0.55rem; border-radius: 50%; background: #c4eaf7 }
.about { display: grid; flex: 1; gap: 0.2rem; min-width: 0; font-size: 0.9rem }

.strip { display: flex; gap: 1px; margin-block: 0.15rem }
.strip i { flex: 1; height: 0.55rem; border-radius: 2px; background: light-dark(#eee3cb, #39403f) }
.strip .filled { background: var(--water) }

.lines { white-space: pre-line }

.spot-card { padding: 0.4rem 0.5rem 0.7rem 0.9rem; background: var(--card); font-size: 0.85rem }

/* Where there's room, it floats in the sky over the sea. */
@media (min-width: 64rem) {
  .spot-card { position: absolute; z-index: 1; top: 3.8rem; left: 0.75rem; width: 24rem; pointer-events: none; border-radius: var(--radius); box-shadow: 0 4px 16px #0003 }
  .spot-card button { pointer-events: auto }
}
