.stage.summary { gap: 0.75rem; justify-items: start; padding: clamp(1.25rem, 3vw, 2rem); }
.summary h2 { font-size: clamp(1.6rem, 3.3vw, 2.4rem); line-height: 1.15; letter-spacing: -0.02em; }
.summary em { color: var(--light); font-style: normal; }
.summary p { max-width: 48rem; }
.summary h2 + p { font-size: 1.1rem; }
