.basics > :global(*) { flex: 1 1 8rem }
.basics > :global(:nth-child(-n + 2)) { flex: 2 1 19rem }

/* It keeps its size while a field is half typed, so that the form doesn't jump. */
.preview { display: grid; align-content: center; gap: 0; padding: 0; overflow: hidden; grid-template-columns: minmax(0, 1fr) }
.preview > p { display: grid; place-items: center; aspect-ratio: 3; margin-block: 4.25rem; text-align: center }
.clock { padding: 0.75rem 1.25rem }

.creature { --sprite-size: 2.5rem; display: flex; flex-wrap: wrap; align-items: end; gap: 0.75rem; padding-top: 0.75rem; border-top: 1px solid var(--border) }
.creature > :global(div), .creature > label { flex: 1 1 10rem }
