.warnings { scroll-margin-block: 1rem; }
.warnings > * { display: flex; flex-wrap: wrap; align-items: center; gap: 0.4rem 0.6rem; margin: 0 0 0.7rem; padding: 0.5rem 0.9rem; border: 1px solid var(--wrong); border-radius: 12px; background: var(--card); color: var(--wrong); line-height: 1.3; }
.warnings > div > p { flex: 1 1 12rem; margin: 0; }

/* It runs down the page's margin, where it's in sight at any scroll, and covers nothing. */
.unsaved {
  position: fixed;
  inset: 0 auto 0 0;
  display: flex;
  justify-content: center;
  gap: 1rem;
  width: 1rem;
  margin: 0;
  background: var(--wrong);
  color: #3a1010;
  font-size: 0.8rem;
  line-height: 1rem;
  white-space: nowrap;
  writing-mode: vertical-rl;
}
