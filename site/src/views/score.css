.totals { display: grid; gap: 0.6rem; grid-template-columns: 1fr 1fr; margin: 0; text-align: center; }
.totals div { display: flex; flex-direction: column-reverse; }
.totals dt { margin: 0; color: var(--muted-foreground); font-weight: 400; }
.totals dd { margin: 0; font-size: 4rem; font-weight: 800; line-height: 1.05; font-variant-numeric: tabular-nums; }
.wins dd { color: var(--win); }
.totals .rate { flex-direction: row; grid-column: 1 / -1; gap: 0.5rem; align-items: baseline; justify-content: center; }
.totals .rate dd { font-size: 1.3rem; }

.strip { display: grid; gap: clamp(1px, 0.35vw, 4px); align-items: end; }
.strip span { height: 1.25rem; border-radius: 3px; background: #ffffff12; }
.strip [data-state="won"] { background: var(--win); }
.strip [data-state="lost"] { height: 0.5rem; background: var(--loss); }
.strip [data-state="open"] { background: none; box-shadow: inset 0 0 0 2px var(--gold); }

@media (max-width: 48rem) {
  .totals dd { font-size: 2.75rem; }
}
