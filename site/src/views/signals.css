.comparisons { display: grid; grid-template-columns: fit-content(40%) 1fr 1fr; gap: 0.2rem 0.75rem; }
.comparisons > small { color: var(--muted-foreground); }
.comparison {
  display: grid;
  grid-column: 1 / -1;
  grid-template-columns: subgrid;
  align-items: center;
  margin-inline: -0.5rem;
  padding: 0.35rem 0.5rem;
  border-radius: 0.6rem;
}
.hint { background: color-mix(in srgb, var(--gold) 12%, transparent); outline: 2px solid var(--gold); }
.who { display: flex; gap: 0.5rem; align-items: center; min-width: 0; font-weight: 600; }
.who > span { overflow: hidden; text-overflow: ellipsis; white-space: nowrap; }
