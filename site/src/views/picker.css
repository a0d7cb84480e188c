.stops { display: grid; grid-template-columns: repeat(auto-fill, minmax(9rem, 1fr)); gap: 0.5rem; margin-block: 0.6rem 1.3rem; }
.stop { display: grid; grid-template-columns: minmax(8rem, auto); align-content: start; gap: 0.15rem; padding: 0.7rem; border: 1px solid var(--border); border-radius: 12px; background: linear-gradient(#2a3c78, var(--card)); text-align: start; }
.stop:hover { border-color: var(--lamp); }
.stop[aria-current] { border-color: var(--primary); }
.stop b { font-family: var(--font-heading); font-size: 1.1rem; }
.faces { display: grid; grid-template-columns: repeat(5, 1.6rem); grid-template-rows: repeat(2, 1.6rem); }
.faces > :global(.face) { width: 1.5rem; height: 1.5rem; }
.score { display: flex; justify-content: space-between; color: var(--muted-foreground); font-size: 0.85rem; }
p { margin-block: 0.3rem 0.7rem; }
.visited { margin-block: 0.9rem 0; }
footer { margin-top: 1rem; }
