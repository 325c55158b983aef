.picker button, .letter { background: var(--stretch, #6c7683); color: #fff; font-weight: 700 }
.picker button:hover { filter: brightness(1.1) }
.letter { display: grid; flex: none; place-items: center; width: 2.25rem; height: 2.25rem; border-radius: 50% }
.crew b { overflow-wrap: anywhere }
.choice { display: flex; align-items: center; gap: 0.6rem }
.choice button { flex: none }
.with-wishes { display: grid; grid-template-columns: repeat(auto-fill, minmax(min(22rem, 100%), 1fr)); gap: 0.5rem 2.5rem }
.with-wishes > p { grid-column: 1 / -1 }
.choice > :global(.wish) { flex: 1 }
