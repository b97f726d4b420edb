.empty { justify-items: center; padding-block: 4rem; }
.stats { grid-template-columns: repeat(3, minmax(0, 1fr)); column-gap: 1rem; }
.board .flagged { font-size: 0.85rem; }
