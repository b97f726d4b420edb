.band { grid-template-columns: minmax(0, 1fr) auto; align-items: center; min-height: 7.2rem; margin-top: 0.4rem; }
.waiting { color: var(--muted-foreground); font-size: 1.5rem; text-align: center; }

.summary { display: grid; gap: 0.15rem; }
:is(h2, h3) { font-size: 1.15rem; line-height: 1.15; overflow-wrap: anywhere; }
.score { display: flex; gap: 1rem; align-items: baseline; font-size: 1.15rem; font-variant-numeric: tabular-nums; }
.score strong { color: var(--win); font-size: 1.5rem; }
[data-finding="luck"] { color: var(--win); }
[data-finding$="surprising"] { color: var(--gold); }

.marks { display: flex; flex-wrap: wrap; grid-column: 1 / -1; order: 1; gap: 0.15rem 1.25rem; }
.marks:empty { display: none; }
.marks p { padding-inline-start: 0.5rem; border-inline-start: 3px solid var(--gold); }

ol { display: grid; grid-template-columns: repeat(5, minmax(4.7rem, auto)); gap: 0.25rem; margin: 0; padding: 0; }
li {
  display: grid;
  grid-template-columns: 1fr 1fr;
  gap: 0.25rem 0;
  place-items: center;
  margin: 0;
  padding: 0.3rem 0.15rem;
  border-radius: 0.6rem;
  background: var(--track);
}
li > :is(.round, strong) { grid-column: 1 / -1; }
.round { color: var(--muted-foreground); font-size: 0.9rem; white-space: nowrap; }
.won { background: color-mix(in srgb, var(--win) 16%, transparent); }
.won strong { color: var(--win); }

@media (max-width: 48rem) {
  .band { grid-template-columns: minmax(0, 1fr); }
  ol { grid-template-columns: repeat(auto-fill, minmax(4.7rem, 1fr)); }
}
