@import "stet/look";

@palette { color: #5fe0b5; gray: cool }

:root {
  --font-heading: "Iowan Old Style", "Palatino Linotype", Palatino, Georgia, "Liberation Serif", serif;
  --font-size: 0.9375rem;
  --radius: 10px;
  --siren: #e0392f;
  --lamp: #ffd98a;
  --wrong: #ff958c;
  --right: #6ee7b0;
}

/* It's always night here, so the page always has the class "dark". */
:root:has(.dark) {
  --background: #080d20;
  --card: #111936;
  --popover: #172146;
  --muted: #1b2650;
  --secondary: #25326a;
  --accent: #2c3b7a;
  --border: #27335f;
  --muted-foreground: #a3b0d6;
}

.app { max-width: 88rem; margin-inline: auto; padding: 0 1rem 1rem; }
.masthead { display: flex; align-items: center; gap: 0.4rem; min-height: 3.4rem; }
.masthead h1 { margin: 0 auto 0 0; font-size: 1.45rem; }

main { display: grid; grid-template-columns: minmax(0, 1fr) 27rem; align-items: start; gap: 0.8rem; }
.field { display: grid; grid-template-columns: minmax(0, 1fr); gap: 0.8rem; }
.panel { overflow: hidden; border: 1px solid var(--border); border-radius: 14px; background: var(--card); }
.panel-head { display: flex; align-items: center; justify-content: space-between; gap: 0.5rem; padding: 0.6rem 0.9rem 0.2rem; }
.panel-head p { margin: 0; font-size: 0.85rem; }
h2 { margin: 0; font-family: var(--font-heading); }

dialog.confirm h2 { margin-bottom: 1rem; }
.wide-dialog { width: min(38rem, 100vw - 1rem); max-width: none; }
.dialog-head { display: flex; align-items: center; justify-content: space-between; }

@media (width >= 1700px) and (height >= 900px) {
  html { font-size: 118%; }
}

/* In these queries a rem is the browser's font, so larger text gets the layout of a narrower screen. */

/* The notebook goes under the yard. */
@media (width < 64rem) {
  main { grid-template-columns: minmax(0, 1fr); }
}

/* A phone. The views' own sheets use this width too. */
@media (width < 40rem) {
  .app { padding-inline: 0.5rem; }

  /* "Not saved" takes both margins, so that nothing has to wrap anew. */
  .app:has(.unsaved) { padding-inline: 1rem 0; }
  .masthead h1 { font-size: 1.1rem; }
}

/*
 * A phone with large text. The narrowest, at 320 pixels, is 20rem with the usual font, so it only
 * gets here with a larger one. A bar that's one line elsewhere would run off the screen, so it wraps:
 * the masthead, the tabs with their pager, and "Check my map" with its message.
 */
@media (width < 19rem) {
  .wrapping-bar { flex-wrap: wrap; }
  .masthead { padding-block: 0.4rem; }
  .masthead h1 { flex-basis: 100%; }
}
