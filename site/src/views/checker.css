.checker { display: flex; align-items: center; gap: 0.8rem; min-height: 3.6rem; padding: 0.6rem 0.9rem; border-top: 1px solid var(--border); outline: none; }
button { flex: none; }
p { margin: 0; color: var(--muted-foreground); font-size: 0.85rem; line-height: 1.3; }
.objection { color: var(--lamp); }
.confirmed { background: color-mix(in srgb, var(--right) 12%, var(--card)); }
.confirmed p { color: var(--right); font-size: 0.95rem; font-weight: 600; }
