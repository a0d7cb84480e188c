.controls { display: flex; flex-wrap: wrap; align-items: center; gap: 0.5rem 0.9rem; padding: 0.6rem 0.7rem; }
p { flex: 1; margin: 0; line-height: 1.3; }
.sound { min-height: 2.6rem; padding-inline: 1.1rem; border-color: transparent; background: #d02f26; color: #fff; font-weight: 700; }
.sound:hover:enabled { background: var(--siren); box-shadow: 0 0 16px rgb(255 80 70 / 0.5); }

@media (width < 40rem) {
  .sound { flex: 1; }
  p { flex-basis: 100%; order: 1; min-height: 2.6em; text-align: center; }
}
