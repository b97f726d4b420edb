.projector {
  display: grid;
  grid-template: auto 1fr auto / minmax(0, 1fr);
  min-height: 100dvh;
  padding: 0 0.6rem 0.5rem;
  background: #0a0b14;
}
.masthead { padding: 0.25rem 0.5rem; }
.masthead p { color: var(--muted-foreground); }
