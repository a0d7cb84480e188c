.timeline { --names: 6.2rem; padding: 0.2rem 0.8rem 0.7rem; }
.empty { margin: 0.7rem; }

.ruler, .track { display: grid; grid-template-columns: repeat(var(--beats), minmax(0, 1fr)); }
.ruler { margin-inline-start: var(--names); color: var(--muted-foreground); font-size: 0.75rem; }
.ruler span { padding-inline-start: min(0.45rem, 30%); border-radius: 4px 4px 0 0; white-space: nowrap; }

/* Where "Siren" is wider than its column, it spills over the names, and not over "1". */
.ruler span:first-child { display: flex; justify-content: flex-end; padding: 0; }
.ruler span:first-child::after { content: ""; flex: 1; }

.ruler .now { background: var(--muted); color: #fff; font-weight: 700; }

ul { margin: 0; padding: 0; list-style: none; }
li { display: grid; grid-template-columns: var(--names) minmax(0, 1fr); height: clamp(1.38rem, 12rem / var(--dogs), 2.4rem); }
.who { display: flex; align-items: center; gap: 0.4rem; color: var(--voice); font-size: 0.87rem; font-weight: 600; }
.who > :global(.face) { width: 1.3rem; height: 1.3rem; }

.track {
  align-items: center;

  /* A tile is a hair wider than its column. If it rounded down, another would begin at the far edge. */
  background: linear-gradient(90deg, var(--border) 1px, transparent 0) 0 0 / calc(100% / var(--beats) + 0.05px);
}

.track.indoors { background: repeating-linear-gradient(-45deg, var(--muted) 0 2px, transparent 0 8px); }
.absent { display: flex; grid-column: 1 / -1; align-items: center; gap: 0.3rem; padding-inline: 0.5rem; color: var(--muted-foreground); font-size: 0.8rem; }

/* The words cover any grid line that would cross them, and leave the one at the track's edge. */
.quiet { place-self: stretch start; margin-inline-start: 1px; padding-inline-start: calc(0.5rem - 1px); background: var(--card); }

.howl { position: relative; height: 1.2rem; border-radius: 1rem; background: color-mix(in srgb, var(--voice) 18%, var(--card)); }
.howl > svg { display: block; width: 100%; height: 100%; border-radius: inherit; }
path { fill: none; stroke: var(--voice); stroke-width: 1.5; vector-effect: non-scaling-stroke; }

b {
  position: absolute;
  inset: 0 auto 0 0;
  display: grid;
  place-items: center;
  width: 1.2rem;
  border-radius: 50%;
  background: var(--voice);
  color: #121b3b;
  font-size: 0.8rem;
  line-height: 1;
}

b.starter { background: var(--siren); color: #fff; }
.starter > :global(svg) { width: 0.85rem; height: 0.85rem; }

@media (width < 40rem) {
  .timeline { --names: 5.5rem; padding-inline: 0.5rem; }
}
