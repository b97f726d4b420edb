.stage.welcome {
  grid-template-columns: minmax(0, 1.45fr) minmax(0, 1fr);
  gap: 3rem;
  align-items: center;
  padding: clamp(1.25rem, 4vw, 3rem);
}
footer { grid-column: 1 / -1; margin-top: -1.5rem; }
.stage > footer:empty { display: none; }
.pitch { display: grid; gap: 1.4rem; }
.pitch h2 { font-size: clamp(1.6rem, 3.3vw, 2.5rem); line-height: 1.15; letter-spacing: -0.025em; }
.pitch em { color: var(--win); font-style: normal; }
.pitch p { color: var(--muted-foreground); font-size: 1.1rem; }

.rules { display: grid; grid-template-columns: repeat(4, 1fr); gap: 0.6rem; margin: 0; padding: 0; }
.rules li {
  display: grid;
  gap: 0.55rem;
  justify-items: center;
  margin: 0;
  padding: 1rem 0.25rem;
  border: 1px solid var(--border);
  border-radius: 0.8rem;
  background: #ffffff08;
  font-size: clamp(0.9rem, 1.6vw, 1.2rem);
}
.rules .odd { border-color: var(--gold); color: var(--gold); }
.example { display: flex; gap: 0.5em; }

form {
  display: grid;
  gap: 1rem;
  padding: clamp(1rem, 2vw, 1.5rem);
  border: 1px solid var(--border);
  border-radius: 1rem;
  background: #0b0e1fb0;
}
.names { display: grid; grid-template-columns: 1fr 1fr; gap: 0.75rem; }
.length { display: grid; grid-template-columns: 4.5rem auto; gap: 0.75rem; align-items: end; }
.length button { flex: 1; }
input { width: 100%; min-width: 0; }
.outlook { min-height: 4.5em; color: var(--muted-foreground); }
form > button { width: 100%; min-height: 3rem; font-size: 1.05rem; }

@media (max-width: 56rem) {
  .stage.welcome { grid-template-columns: minmax(0, 1fr); gap: 1.5rem; }
  footer { margin-top: 0; }
}
