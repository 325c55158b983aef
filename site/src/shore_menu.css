.join-code { padding: 0.35rem 0.8rem; border: 2px dashed var(--input); border-radius: var(--radius); color: var(--muted-foreground) }
.join-code b { color: var(--foreground); font-family: ui-monospace, monospace; user-select: all }
