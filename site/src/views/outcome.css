.outcome {
  display: grid;
  grid-template-columns: minmax(0, 1fr) 17rem;
  gap: 1.5rem 3rem;
  align-items: center;
  animation: arrive 0.5s ease-out;
}
.words { display: grid; gap: 0.7rem; }
.pair { color: var(--muted-foreground); font-size: 1.15rem; font-weight: 600; overflow-wrap: anywhere; }
h2 { font-size: clamp(1.6rem, 3.3vw, 2.4rem); line-height: 1.15; letter-spacing: -0.02em; }
[data-finding="luck"] h2 { color: var(--win); }
[data-finding$="surprising"] h2 { color: var(--gold); }
.reason { max-width: 42rem; font-size: 1.1rem; }
.caution { padding-inline-start: 0.75rem; border-inline-start: 3px solid var(--gold); color: var(--gold); }

@media (prefers-reduced-motion: no-preference) {
  @keyframes arrive { from { opacity: 0; translate: 0 0.5rem; } }
}
@media (max-width: 48rem) {
  .outcome { grid-template-columns: minmax(0, 1fr); }
}
