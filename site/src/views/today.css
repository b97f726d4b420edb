.past { display: grid; gap: 1.25rem; padding: clamp(0.85rem, 2.5vw, 1.75rem); }
.empty { justify-items: center; padding-block: 4rem; }
