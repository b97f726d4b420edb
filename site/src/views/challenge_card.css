.progress { display: grid; grid-template-columns: 1fr auto; gap: 0.5rem 1rem; align-items: baseline; }
.progress :is(h2, p) { font-size: 1.15rem; font-weight: 600; font-variant-numeric: tabular-nums; }
.meter { display: flex; grid-column: 1 / -1; height: 0.75rem; overflow: hidden; border-radius: 1rem; background: var(--track); }
.meter span { transition: width 0.25s; }
.won { background: var(--win); }
.lost { background: var(--loss); }

.words { display: grid; gap: 0.4rem; }
h3 { font-size: clamp(1.6rem, 4vw, 2.4rem); line-height: 1.15; letter-spacing: -0.02em; }
[data-finding="luck"] h3 { color: var(--win); }
[data-finding$="surprising"] h3 { color: var(--gold); }

.scores { display: grid; grid-template-columns: minmax(max-content, 1fr) minmax(0, 2fr); gap: 1.25rem 2rem; align-items: center; }
.rates { display: grid; gap: 0.9rem; }

.cautions { display: grid; padding-inline-start: 0.75rem; border-inline-start: 3px solid var(--gold); }
.cautions:empty { display: none; }
.caution { color: var(--gold); }

/* The crowd's screen closes up its spaces to make room for the band. */
:global(.projector) .progress { grid-template-columns: auto 1fr auto; align-items: center; }
:global(.projector) .meter { grid-area: 1 / 2; }
:global(.projector) .words { gap: 0.15rem; }
:global(.projector) .cautions:not(:empty) { display: flex; flex-wrap: wrap; column-gap: 1.25rem; align-items: baseline; }

@media (max-width: 56rem) {
  .scores { grid-template-columns: minmax(0, 1fr); }
}
