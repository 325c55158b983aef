.basics > :global(*) { flex: 1 1 8rem }
.basics > :global(:nth-child(-n + 2)) { flex: 2 1 19rem }

.preview { display: grid; padding: 0; overflow: hidden; grid-template-columns: minmax(0, 1fr) }
.preview > div, .preview > p { grid-area: 1 / 1 }
.preview > p { place-self: center; padding: 1rem; text-align: center }
.unseen { visibility: hidden }
.clock { padding: 0.75rem 1.25rem }

.creature { --sprite-size: 2.5rem; display: flex; flex-wrap: wrap; align-items: end; gap: 0.75rem; padding-top: 0.75rem; border-top: 1px solid var(--border) }
.creature > :global(div), .creature > label { flex: 1 1 10rem }
