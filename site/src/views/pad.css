.pad { display: grid; grid-template-columns: 1fr 1fr; gap: 0.5rem; align-content: start; }
h3 {
  grid-column: 1 / -1;
  overflow: hidden;
  font-size: 1.3rem;
  text-align: center;
  text-overflow: ellipsis;
  white-space: nowrap;
}
.key {
  position: relative;
  display: flex;
  flex-direction: column;
  gap: 0.3rem;
  align-items: center;
  justify-content: center;
  min-width: 0;
  min-height: 5.25rem;
  border: 2px solid transparent;
  border-radius: 0.8rem;
  background: color-mix(in srgb, var(--foreground) 7%, transparent);
  font-size: 1.5rem;
  touch-action: manipulation;
  transition: background 0.12s, box-shadow 0.12s;
}
.key > span { font-size: 0.95rem; font-weight: 600; }
.key:hover { background: color-mix(in srgb, var(--foreground) 13%, transparent); }
.key-coin { --tint: var(--gold); }
.key-red { --tint: var(--red); }
.key-blue { --tint: var(--blue); }
.key-missing { --tint: var(--muted-foreground); grid-column: 1 / -1; min-height: 2.75rem; }
.key[aria-pressed="true"] {
  border-color: var(--tint);
  background: color-mix(in srgb, var(--tint) 28%, transparent);
  box-shadow: 0 0 1.4rem color-mix(in srgb, var(--tint) 35%, transparent);
}

.key-hint { position: absolute; inset: 0.25rem 0.35rem auto auto; font-size: 0.8rem; opacity: 0.75; }

@media (max-width: 48rem), (hover: none) and (pointer: coarse) {
  .key-hint { display: none; }
}
@media (max-width: 48rem) {
  .pad { gap: 0.35rem; }
  .key { min-height: 4.25rem; font-size: 1.15rem; }
  .key-missing { min-height: 2.75rem; }
}
