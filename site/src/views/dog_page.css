.dog-page { padding: 0.7rem 0.9rem; border-top: 1px solid var(--border); }
h3 { margin: 0 0 0.5rem; font-size: 1rem; font-weight: 400; line-height: 1.3; }

.line { position: relative; display: grid; grid-template-columns: 4.3rem repeat(var(--columns), minmax(0, 3.2rem)) 1.2rem; align-items: center; }
.label { color: var(--muted-foreground); font-size: 0.85rem; }

.thresholds { margin-bottom: 0.4rem; }
.thresholds > div { display: flex; flex-wrap: wrap; grid-column: 2 / -1; align-items: center; gap: 0.25rem; }
.thresholds > div .label { margin-inline-start: 0.25rem; }
.count { width: 2rem; height: 1.9rem; padding: 0; border: 1px solid var(--border); border-radius: 8px; background: var(--muted); font-weight: 700; text-align: center; }
.count[aria-pressed="true"] { background: var(--lamp); color: #3a2410; opacity: 1; }

.friend {
  display: grid;
  justify-items: center;
  margin-inline: 1px;
  padding: 0.2rem 0 0;
  border: 1px solid var(--border);
  border-radius: 8px;
  background: var(--muted);
  color: var(--voice);
  font-size: 0.8rem;
  font-weight: 700;
}

.friend > :global(.face) { width: 1.6rem; max-width: 100%; height: 1.6rem; }
button:hover:enabled { border-color: var(--voice, var(--lamp)); }
.friend[aria-pressed="true"] { background: var(--voice); color: #121b3b; opacity: 1; }

ul { margin: 0.2rem 0 0; padding: 0; list-style: none; }
.clue { height: 1.45rem; }
.joined .label { color: var(--foreground); font-weight: 600; }
.joined + .clue:not(.joined) { border-top: 1px solid var(--border); }
.cell { display: grid; place-items: center; height: 100%; margin-inline: 1px; }
.cell.drawn { background: color-mix(in srgb, var(--voice) 16%, transparent); }
i { width: 0.8rem; height: 0.8rem; border: 2px solid var(--voice); border-radius: 50%; }
.joined i { background: var(--voice); }
.mark { display: grid; justify-content: end; color: var(--right); }
.clash { border-radius: 4px; background: rgb(255 90 80 / 0.16); }
.clash .mark, .clash .label { color: var(--wrong); }

.doubt { margin: 0.4rem 0 0; color: var(--muted-foreground); font-size: 0.85rem; }
.doubt.settled { color: var(--right); }
