header { display: flex; align-items: center; justify-content: space-between; padding: 0.1rem 0.5rem 0 0.8rem; }
header > :global([role="tablist"]) { margin: 0; border: 0; box-shadow: none; }
.panel > :global([role="tabpanel"]) { margin: 0; padding: 0; }
.panel :global(.logbook) { max-height: 17rem; margin: 0.3rem 0.8rem 0.8rem; }
.pager { display: flex; align-items: center; gap: 0.2rem; color: var(--muted-foreground); font-size: 0.85rem; white-space: nowrap; }
