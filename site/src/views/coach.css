.coach { display: flex; align-items: center; gap: 0.6rem; margin: 0 0 0.7rem; padding: 0.5rem 0.9rem; border-radius: 12px; border: 1px solid rgb(255 217 138 / 0.35); background: var(--card); color: var(--lamp); line-height: 1.3; }
.coach > :global(svg) { flex: none; }

/* The advice keeps one height as it changes, so that the yard doesn't jump under a finger. */
@media (width < 40rem) {
  .coach { min-height: 4.6rem; font-size: 0.9rem; }
}
