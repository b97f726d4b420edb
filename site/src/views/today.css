.empty { justify-items: center; padding-block: 4rem; }
