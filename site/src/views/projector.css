.projector {
  display: grid;
  grid-template: auto 1fr / minmax(0, 1fr);
  min-height: 100dvh;
  padding: 0 0.8rem 0.8rem;
  background: #0a0b14;
}
.masthead { padding: 0.5rem; }
.masthead p { color: var(--muted-foreground); }
