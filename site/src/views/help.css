p, ol { margin-block: 0.5rem; }
ol { padding-inline-start: 1.3rem; }
li { margin-block: 0.35rem; }
b { color: var(--lamp); }
h3 { margin: 0.8rem 0 0; }
