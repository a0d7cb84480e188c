.roll-call { display: inline-flex; flex-wrap: wrap; justify-content: end; gap: 2px; vertical-align: middle; }
b { width: 1.3rem; border-radius: 50%; color: #121b3b; font-size: 0.75rem; line-height: 1.3rem; text-align: center; }
