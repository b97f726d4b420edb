@import "stet/look";

@palette { color: #6a5ae0; gray: cool }

/* Each color means one thing throughout. Red and blue are kept for the players' answers. */
:root {
  --font-size: 16px;
  --red: light-dark(#dc3545, #ff6673);
  --blue: light-dark(#2374e1, #5aa5ff);
  --gold: light-dark(#9a6700, #ffd061);
  --win: light-dark(#087f5b, #4be3ac);
  --loss: light-dark(#868ea3, #8b92ad);
  --panel: light-dark(#fff, #131525);
  --edge: light-dark(#e1e4f0, #ffffff14);
  --track: light-dark(#eef0f7, #ffffff10);
  --light: light-dark(#8b3fd9, #c79bff);
}

html, body { background: light-dark(#f3f4fa, #0a0b14); }
h1, h2, h3, p, ul, dl, figure { margin: 0; }

.page { max-width: 74rem; margin-inline: auto; padding: 0 clamp(0.6rem, 2.5vw, 1.5rem) 3rem; }
.screen { padding: 0; display: grid; grid-template-columns: minmax(0, 1fr); gap: 1.25rem; }

.masthead {
  display: flex;
  flex-wrap: wrap;
  gap: 0.5rem 2rem;
  align-items: center;
  justify-content: space-between;
  padding-block: 1rem;
}
.masthead h1 { display: flex; gap: 0.6rem; align-items: center; font-size: 1.2rem; }
.logo {
  width: 2.4rem;
  height: 0.9rem;
  background:
    radial-gradient(circle 0.45rem at 0.45rem 50%, var(--red) 92%, transparent),
    radial-gradient(circle 0.45rem at 1.95rem 50%, var(--blue) 92%, transparent),
    linear-gradient(var(--light), var(--light)) center / 70% 2px no-repeat;
}

.stage {
  --border: #ffffff24;
  --muted-foreground: #aab0cc;
  display: grid;
  gap: 1.25rem;
  padding: clamp(0.85rem, 2.5vw, 1.75rem);
  border: 1px solid #ffffff14;
  border-radius: 1.25rem;
  background:
    radial-gradient(40rem 22rem at 0% 0%, #6a5ae038, transparent),
    radial-gradient(36rem 22rem at 100% 100%, #12b88622, transparent),
    #11142b;
  color: var(--foreground);
}
.stage > footer { display: flex; flex-wrap: wrap; gap: 0.5rem; align-items: center; justify-content: end; }
.stage > footer p { margin-inline-end: auto; color: var(--muted-foreground); }

.panels { display: grid; grid-template-columns: repeat(auto-fit, minmax(min(100%, 27rem), 1fr)); gap: 1.25rem; }
.panel {
  display: grid;
  grid-template-columns: minmax(0, 1fr);
  gap: 0.9rem;
  align-content: start;
  padding: clamp(1rem, 2vw, 1.5rem);
  border: 1px solid var(--edge);
  border-radius: 1.25rem;
  background: var(--panel);
  overflow-wrap: anywhere;
}
.panel :is(table, thead, tr, th) { --row-background: var(--panel); background: var(--panel); }
.panel > h2 { font-size: 1.15rem; }
.panel > h3 { color: var(--muted-foreground); font-size: 0.9rem; font-weight: 400; }
.lead { margin-top: -0.4rem; }
.note { color: var(--muted-foreground); font-size: 0.9rem; }
.flagged { color: var(--gold); font-weight: 600; }

/* The crowd's screen grows to fill the projector, and draws smaller to make room for cautions. */
html:has(.projector) { --font-size: 1rem; font-size: max(16px, min(100vh / 30, 100vw / 53)); }
html:has(.projector :is(.caution, .flagged)) { font-size: max(16px, min(100vh / 34, 100vw / 58)); }
.projector { line-height: 1.2; }
.projector .stage { gap: 0.4rem; align-content: space-evenly; padding: 0.4rem 1rem; }
.challenge .totals { column-gap: 1.5rem; }

/* Charts */
.chart { width: 100%; overflow: visible; }
.chart text { fill: var(--muted-foreground); font-size: 13px; }
.chart :is(line, polyline) { fill: none; stroke: var(--ink); stroke-width: 2; stroke-linejoin: round; }
.chart :is(circle, rect, text.players, text.gate) { fill: var(--ink); font-weight: 700; }
:is(.chart, .legend) .players { --ink: var(--win); }
:is(.chart, .legend) .ordinary { --ink: var(--foreground); }
:is(.chart, .legend) .guessing { --ink: var(--loss); stroke-dasharray: 2 5; stroke-linecap: round; }
:is(.chart, .legend) .entangled { --ink: var(--light); }
:is(.chart, .legend) .spread { --ink: color-mix(in srgb, var(--loss) 45%, transparent); }
:is(.chart, .legend) .as-good { --ink: color-mix(in srgb, var(--win) 65%, transparent); }
.chart line.grid { --ink: var(--track); stroke-width: 1; }
.chart line.finish { --ink: var(--loss); }
.chart .gate { --ink: var(--gold); }
.chart line.gate { stroke-width: 7; stroke-linecap: round; }
.chart polyline.players { stroke-width: 3; }
.panel:has(.chart) { grid-template-rows: auto 1fr auto auto; }

.legend { display: flex; flex-wrap: wrap; gap: 0.2rem 1rem; padding: 0; color: var(--muted-foreground); font-size: 0.85rem; }
.legend li { display: flex; gap: 0.4rem; align-items: center; margin: 0; }
.legend li::before { content: ""; width: 1rem; border-top: 3px solid var(--ink); }
.legend .guessing::before { border-top-style: dotted; }
.legend .spread::before { width: 0.7rem; border-top-width: 0.7rem; }

@media (max-width: 30rem) {
  .chart text { font-size: 16px; }
}
