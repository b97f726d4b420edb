.players { display: grid; grid-template-columns: repeat(auto-fit, minmax(13rem, 1fr)); gap: 1rem 1.5rem; }
.player { display: grid; grid-template-rows: 1fr auto auto; gap: 0.5rem; }
.answers { display: grid; grid-template-columns: auto minmax(0, 1fr); gap: 0.6rem; align-items: center; }

.pairs { display: grid; grid-template-columns: repeat(4, minmax(0, 1fr)); gap: 0.5rem; padding: 0; }
.pairs li {
  display: grid;
  gap: 0.1rem;
  align-content: start;
  justify-items: center;
  margin: 0;
  padding: 0.7rem 0.2rem;
  border-radius: 0.6rem;
  background: var(--track);
  text-align: center;
}
.pairs strong { margin-top: 0.25rem; font-size: 1.15rem; }
.pairs small { color: var(--muted-foreground); }
