.court {
  display: grid;
  grid-template-columns: minmax(0, 1fr) minmax(19rem, 1.2fr) minmax(0, 1fr);
  gap: 2rem;
}
.middle {
  display: grid;
  grid-area: 1 / 2;
  gap: 0.75rem;
  align-content: space-between;
  padding-inline: 2rem;
  border-inline: 2px dashed var(--border);
  text-align: center;
}
.middle h2 { color: var(--muted-foreground); font-size: 1.15rem; }
.middle button { position: relative; min-height: 3rem; font-size: 1.05rem; }
.prompt { font-size: 1.05rem; }

@media (max-width: 48rem) {
  .court { grid-template-columns: minmax(0, 1fr) minmax(0, 1fr); gap: 1rem; }
  .middle { grid-area: 2 / 1 / 3 / 3; padding: 0; border: 0; }
}
