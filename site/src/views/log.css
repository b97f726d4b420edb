.played { display: inline-flex; gap: 0.5rem; align-items: center; vertical-align: middle; }
.won { color: var(--win); font-weight: 700; }
.result { white-space: normal; overflow-wrap: normal; }
