.map { position: relative; max-width: 30rem; margin: 0 auto 0.2rem; user-select: none; -webkit-user-select: none; }
.map > svg { display: block; width: 100%; }
.prompt { position: absolute; inset: 0 32%; display: grid; place-items: center; margin: 0; color: var(--muted-foreground); font-size: 0.85rem; text-align: center; }

.shaft { fill: none; stroke: var(--voice); stroke-width: 1.6; stroke-linecap: round; }
.head { fill: var(--voice); }
.map :global(.arrow) { opacity: 0.5; }
.map.confirmed :global(.arrow) { opacity: 0.85; }
.map :global(.arrow:is(.studied, .ringing, .pencil)) { opacity: 1; }
:global(.studied) > .shaft, :global(.ringing) > .shaft { stroke-width: 3; }
:global(.pencil) > .shaft, :global(.ringing) > .shaft { stroke-dasharray: 3 7; }

.token {
  position: absolute;
  width: 11%;
  min-height: 0;
  aspect-ratio: 1;
  padding: 1.2%;
  border: 2px solid var(--voice);
  border-radius: 50%;
  background: #33437a;
  translate: -50% -50%;
  touch-action: none;
  cursor: grab;
  transition: box-shadow 0.25s;
}

.confirmed .token { cursor: pointer; touch-action: auto; }
.token > :global(.face) { display: block; width: 100%; height: auto; }
.token[aria-pressed="true"] { background: var(--voice); box-shadow: 0 0 0 2px var(--card), 0 0 0 4px #fff; }
.token.howling { box-shadow: 0 0 18px 6px var(--voice); }

.name { position: absolute; top: calc(100% + 4px); left: 50%; color: var(--voice); font-size: 0.75rem; font-weight: 600; line-height: 1.1; text-shadow: 0 0 3px var(--card), 0 0 3px var(--card); white-space: nowrap; translate: -50%; }
.upper .name { top: auto; bottom: calc(100% + 5px); }

.needs {
  position: absolute;
  right: -0.7rem;
  bottom: 0;
  width: 1.25rem;
  border: 2px solid var(--card);
  border-radius: 50%;
  background: var(--lamp);
  color: #3a2410;
  font-size: 0.75rem;
  font-weight: 700;
  line-height: calc(1.25rem - 4px);
  text-align: center;
}

/* A threshold goes on the outside of the ring, where it hides no arrow. */
.left .needs { right: auto; left: -0.7rem; }
.upper .needs { top: 0; bottom: auto; }

.contradicted .needs { background: #d02f26; color: #fff; }
.contradicted .name::after { content: " ✕"; color: var(--wrong); }

/*
 * Names and thresholds don't shrink with the ring, so a narrow ring is taller and has more room
 * around it, and nothing covers a name. That begins before style.css's 19rem for large text, since a
 * yard of ten needs it with the usual font too, at 320 pixels beside a scroll bar.
 */
@media (width < 21rem) {
  .map { margin-block: 0.6rem; }
  .map > svg { aspect-ratio: 9 / 10; }
}

@media (prefers-reduced-motion: no-preference) {
  :global(.ringing) > .shaft { animation: travel 0.4s linear infinite; }
}

@keyframes travel { to { stroke-dashoffset: -10; } }
