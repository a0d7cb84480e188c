header { display: flex; align-items: center; justify-content: space-between; padding: 0.1rem 0.5rem 0 0.8rem; }
header > :global([role="tablist"]) { margin: 0; border: 0; box-shadow: none; }
.panel > :global([role="tabpanel"]) { margin: 0; padding: 0; }
.panel :global(.logbook) { max-height: 15rem; margin: 0.3rem 0.3rem 0.6rem; }
.panel :global(.logbook :is(th, td)) { height: auto; padding: 0.3rem 0.5rem; }
.panel :global(.logbook :is(th, tr:not(:hover) td)) { background: var(--card); }
.panel :global(.logbook table) { width: 100%; min-width: 0 !important; }
.pager { display: flex; align-items: center; gap: 0.2rem; color: var(--muted-foreground); font-size: 0.85rem; white-space: nowrap; }
