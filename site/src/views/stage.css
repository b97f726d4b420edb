.stage { display: grid; gap: 1.25rem; padding: clamp(0.85rem, 2.5vw, 1.75rem); }
.court {
  display: grid;
  grid-template-columns: minmax(0, 1fr) minmax(19rem, 1.2fr) minmax(0, 1fr);
  gap: 2rem;
}
.middle {
  display: grid;
  grid-area: 1 / 2;
  gap: 0.75rem;
  align-content: space-between;
  padding-inline: 2rem;
  border-inline: 2px dashed var(--border);
  text-align: center;
}
.middle h2 { color: var(--muted-foreground); font-size: 1.15rem; }
.middle button { min-height: 3rem; font-size: 1.05rem; }
.prompt { font-size: 1.05rem; }

.totals { display: grid; gap: 0.6rem; grid-template-columns: 1fr 1fr; margin: 0; text-align: center; }
.totals div { display: flex; flex-direction: column-reverse; }
.totals dt { margin: 0; color: var(--muted-foreground); font-weight: 400; }
.totals dd { margin: 0; font-size: 4rem; font-weight: 800; line-height: 1.05; font-variant-numeric: tabular-nums; }
.wins dd { color: var(--win); }
.totals .rate { flex-direction: row; grid-column: 1 / -1; gap: 0.5rem; align-items: baseline; justify-content: center; }
.totals .rate dd { font-size: 1.3rem; }

.strip { display: grid; gap: clamp(1px, 0.35vw, 4px); align-items: end; }
.strip span { height: 1.25rem; border-radius: 3px; background: #ffffff12; }
.strip [data-state="won"] { background: var(--win); }
.strip [data-state="lost"] { height: 0.5rem; background: var(--loss); }
.strip [data-state="open"] { background: none; box-shadow: inset 0 0 0 2px var(--gold); }

footer { display: flex; flex-wrap: wrap; gap: 0.5rem; align-items: center; justify-content: end; }
footer p { margin-inline-end: auto; color: var(--muted-foreground); }

@media (max-width: 48rem) {
  .court { grid-template-columns: minmax(0, 1fr) minmax(0, 1fr); gap: 1rem; }
  .middle { grid-area: 2 / 1 / 3 / 3; padding: 0; border: 0; }
  .totals dd { font-size: 2.75rem; }
}
