textarea { width: 100%; height: 15rem; font-family: ui-monospace, monospace; font-size: 0.85rem; field-sizing: fixed; }
