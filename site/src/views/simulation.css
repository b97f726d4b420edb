.invitation { margin-top: 0.5rem; font-size: 1.05rem; }
.choices { display: grid; grid-template-columns: repeat(4, minmax(0, 1fr)); gap: 1rem; }
.choices button { gap: 0.3rem; padding: 1.1rem; text-align: start; transition: border-color 0.15s; }
.choices button:hover { border-color: var(--primary); }
.badge-icon { font-size: 1.6rem; line-height: 1; }
.for-guessers { color: var(--loss); }
.for-planners { color: var(--win); }
.for-photons { color: var(--light); }
.for-whisperers { color: var(--gold); }

.duel { display: grid; grid-template-columns: 1fr minmax(8rem, 18rem) 1fr; gap: 0.5rem; align-items: center; }
.robot { display: grid; gap: 0.75rem; text-align: center; }
.hand {
  display: flex;
  gap: 0.4em;
  align-items: center;
  justify-content: center;
  height: 2em;
  font-size: clamp(1.3rem, 4.5vw, 3rem);
}

@media (max-width: 48rem) {
  .choices { grid-template-columns: repeat(2, minmax(0, 1fr)); gap: 0.6rem; }
}
