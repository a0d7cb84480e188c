.goals { display: grid; gap: 0.1rem; margin: 0; padding: 0; font-size: 0.87rem; list-style: none; }
li { position: relative; display: flex; align-items: center; gap: 0.4rem; }
.lost { color: var(--muted-foreground); text-decoration: line-through; }
.star { display: inline-flex; color: #8b99c7; }
.earned { color: var(--lamp); }
.earned > :global(svg) { fill: currentColor; }

@media (prefers-reduced-motion: no-preference) {
  .earned { animation: pop 0.6s ease-out; }
}

@keyframes pop { from { scale: 2.6; rotate: -70deg; } }
