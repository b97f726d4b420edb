ul { display: grid; gap: 0.8rem; padding: 0; }
li { display: grid; grid-template-columns: minmax(0, 1fr) auto; gap: 0.25rem 0.5rem; margin: 0; }
small { color: var(--muted-foreground); font-weight: 400; }
.measured .label { font-weight: 700; }
.track { position: relative; grid-column: 1 / -1; height: 0.6rem; border-radius: 1rem; background: var(--track); }
.measured .track { height: 1.1rem; }
.track::after {
  content: "";
  position: absolute;
  inset: -0.2rem auto -0.2rem calc(75% - 1px);
  border-left: 2px solid var(--foreground);
}
.fill { display: block; height: 100%; border-radius: 1rem; background: var(--loss); transition: width 0.25s; }
.tone-players .fill { background: var(--win); }
.tone-light .fill { background: var(--light); }
.limit { width: 50%; margin: -0.6rem 0 0 50%; text-align: center; }

:global(.projector) ul { gap: 0.3rem; }
