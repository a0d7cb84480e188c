.hint-bar { display: grid; grid-template-columns: auto minmax(0, 1fr) auto; align-items: center; gap: 0.4rem 0.7rem; padding: 0.5rem 0.9rem; border-top: 1px solid var(--border); outline: none; scroll-margin-block: 1rem; }
button { min-height: 2.6rem; }
.hint { grid-column: 2; margin: 0; color: var(--lamp); font-size: 0.9rem; line-height: 1.25; }
.hint-count { color: var(--muted-foreground); font-size: 0.85rem; white-space: nowrap; }
.run { grid-column: 1 / -1; height: auto; line-height: 1.25; white-space: normal; }
