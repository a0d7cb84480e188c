.hint-bar { display: flex; align-items: center; gap: 0.4rem 0.7rem; padding: 0.5rem 0.9rem; border-top: 1px solid var(--border); outline: none; }
button { flex: none; }
.hint { flex: 1; margin: 0; color: var(--lamp); font-size: 0.9rem; line-height: 1.25; }
.hint-count { color: var(--muted-foreground); font-size: 0.85rem; white-space: nowrap; }
