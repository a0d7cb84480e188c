.scene { position: relative; display: grid; grid-template-rows: auto 1fr; min-height: 22rem; overflow: hidden; }
header, .pack { position: relative; }
header { display: flex; flex-wrap: wrap; align-items: start; justify-content: space-between; gap: 0.4rem 1rem; padding: 0.7rem 0.7rem 0 1.1rem; }
hgroup { flex: 1 1 16rem; text-shadow: 0 1px 6px #070c22, 0 0 12px #070c22; }
.scoreboard { padding: 0.4rem 0.7rem; border-radius: 10px; background: rgb(8 13 32 / 0.72); }
h2 { font-size: 1.5rem; }
hgroup p { margin: 0; color: #d5def7; }

.pack {
  --dog-height: 9.5rem;
  container-type: inline-size;
  display: flex;
  flex-wrap: wrap;
  justify-content: center;
  align-self: end;
  gap: 0.1rem 0;
  margin: 0;
  padding: 0.5rem 3% 1.1rem;
  list-style: none;
}

.pack.crowded { --dog-height: 6.4rem; padding-block: 0.8rem 0.7rem; }

/* A stand is never narrower than its name and house button, so the dogs take more rows instead. */
.stand { display: grid; justify-items: center; align-content: end; width: calc(100% / var(--columns)); min-width: min-content; }
.dog { position: relative; width: min(100%, var(--dog-height) * 12 / 13); padding: 0; background: none; transition: translate 0.15s; }
.dog:hover { translate: 0 -3px; }
.dog > :global(.figure) { display: block; width: 100%; height: auto; }

.siren {
  position: absolute;
  bottom: 4%;
  left: -4%;
  display: grid;
  place-items: center;
  width: 2rem;
  height: 2rem;
  border: 2px solid #fff;
  border-radius: 50%;
  background: var(--siren);
  box-shadow: 0 0 14px 3px rgb(255 80 70 / 0.65);
  color: #fff;
}

.entry {
  position: absolute;
  bottom: 2%;
  left: 50%;
  padding: 0 0.45rem;
  border: 2px solid #121b3b;
  border-radius: 1rem;
  background: var(--voice);
  color: #121b3b;
  font-size: 0.8rem;
  font-weight: 700;
  line-height: 1.25;
  white-space: nowrap;
  translate: -50%;
}

@media (prefers-reduced-motion: no-preference) {
  .playing .siren { animation: flash 0.45s ease-in-out 4 alternate; }
}

@keyframes flash { to { scale: 1.25; box-shadow: 0 0 34px 16px rgb(255 80 70 / 0.7); } }

.tag { display: flex; align-items: center; border-radius: 1rem; background: #121b3b; font-size: var(--name-size, 0.75rem); font-weight: 600; }
.tag span { padding-inline: var(--name-padding, 0.45rem 0.2rem); color: var(--voice); }
.door { display: grid; place-items: center; width: 2rem; height: 1.75rem; padding: 0; border-radius: 1rem; background: #2a3866; color: #c5d1f2; }
.door:hover { background: #3d4f8c; }
.door[aria-pressed="true"] { background: var(--lamp); color: #3a2410; }
button:focus-visible { outline: 3px solid #fff; box-shadow: 0 0 0 6px #121b3b; }

/*
 * A name tag comes in three sizes. Each number below is from the width of Biscuit's, the widest:
 *
 *   full    5.83rem   from 40rem up, unless a row of six has no room for it
 *   small   5.15rem   everywhere else, so it's the size that .tag has by itself
 *   tight   4.95rem   where four small ones don't fit a row
 */
@media (width >= 40rem) {
  .tag { --name-size: 0.85rem; --name-padding: 0.7rem 0.3rem; }
}

/* Six full tags need 6 × 5.83rem, and a little over. Beside the notebook, small ones keep the row. */
@container (width < 35.2rem) {
  .full .tag { --name-size: initial; --name-padding: initial; }
}

/* Four small tags need 4 × 5.15rem, and a little over. At 360 pixels, a scroll bar leaves less. */
@container (width < 20.8rem) {
  .pack .tag { --name-padding: 0.35rem 0.1rem; }
}

@media (width < 40rem) {
  .pack, .pack.crowded { --dog-height: 6rem; gap: 0.4rem 0; padding: 0.6rem 0.25rem 0.8rem; }

  /* Four dogs to a row, or as many as there's room for with tight tags. */
  .stand { width: max(25%, 4.95rem); }
  .entry { font-size: 0.7rem; }
  .siren { left: 0; width: 1.7rem; height: 1.7rem; }
}
