.coin {
  display: inline-grid;
  flex: none;
  place-items: center;
  width: 2.1em;
  height: 2.1em;
  border-radius: 50%;
  color: #241c05;
  font-size: 0.85em;
  font-weight: 800;
  line-height: 1;
  vertical-align: middle;
  box-shadow: inset 0 0 0 0.12em #0002, inset 0 0 0 0.22em #fff5;
}
.coin-heads { background: linear-gradient(140deg, #ffe594, #dda122); }
.coin-tails { background: linear-gradient(140deg, #f1f4f8, #9ba6b6); }
.coin-missing { border: 2px dashed var(--muted-foreground); box-shadow: none; }
.coin-pair { display: inline-flex; gap: 0.2em; vertical-align: middle; }

.lamp { display: inline-block; flex: none; width: 1.05em; height: 1.05em; vertical-align: -0.15em; }
.lamp-red { border-radius: 50%; background: var(--red); }
.lamp-blue { border-radius: 20%; background: var(--blue); }
.lamp-missing { border: 2px dashed var(--muted-foreground); border-radius: 50%; }

.split-bar { display: grid; gap: 0.1rem; min-width: 0; }
.split-bar small { color: var(--muted-foreground); font-variant-numeric: tabular-nums; }
.bar { display: flex; height: 0.65rem; overflow: hidden; border-radius: 1rem; background: var(--track); }
.reds { background: var(--red); transition: width 0.25s; }
.blues { flex: 1; background: var(--blue); }
.silences { background: var(--loss); transition: width 0.25s; }
