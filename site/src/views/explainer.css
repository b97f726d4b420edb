.stage.builder {
  grid-template-columns: repeat(auto-fit, minmax(min(100%, 22rem), 1fr));
  gap: 1.5rem 3rem;
  align-items: center;
  padding: clamp(1rem, 3vw, 2.5rem);
}
.plans, .cases { display: grid; gap: 0.9rem; }
.plans h2 { font-size: 1.7rem; line-height: 1.2; }
.picker { display: grid; grid-template-columns: 2.75rem 1fr 1fr; gap: 0.5rem; align-items: center; }
button { min-height: 3.5rem; padding-inline: 0.5rem; background: #ffffff10; }

.cases ul { display: grid; gap: 0.5rem; padding: 0; }
.cases li {
  display: grid;
  grid-template-columns: auto 1fr auto auto 3rem;
  gap: 0.6rem;
  align-items: center;
  margin: 0;
  padding: 0.6rem 0.9rem;
  border: 1px solid var(--border);
  border-radius: 0.8rem;
}
.cases strong { text-align: end; }
.cases .won { border-color: var(--win); background: #4be3ac14; color: var(--win); }
.cases p { font-size: 1.3rem; font-weight: 700; text-align: center; }
