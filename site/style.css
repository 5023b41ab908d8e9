@import "stet/look";

@palette { color: #1f5f7a; gray: warm }

:root {
  --font-serif: "Iowan Old Style", Charter, "Palatino Linotype", Georgia, "Liberation Serif", serif;
  --radius: 8px;
  --paper: light-dark(#f7f4ee, #151413);
  --unknown-ink: light-dark(#a04e00, #f5b651);
  --strong: light-dark(#1f5f7a, #86c5dd);
  --fair: light-dark(#7db2c6, #36748c);
  --hatch: light-dark(#f4c168, #775012);
}

body { background: var(--paper); }

/* What's scrolled into view stays clear of the notice that sticks to the top. */
:root:has(.unsaved p) { scroll-padding-top: 7rem; }

.page { max-width: 100rem; margin-inline: auto; padding: 0 clamp(0.75rem, 2vw, 2rem) 3rem; }
.page > main { display: grid; grid-template-columns: minmax(0, 1fr); gap: 1.25rem; }

.top-bar {
  display: flex;
  flex-wrap: wrap;
  align-items: center;
  gap: 0.5rem;
  margin-bottom: 1.25rem;
  padding-block: 0.65rem;
  border-bottom: 1px solid var(--border);
}

.wordmark {
  display: flex;
  align-items: center;
  gap: 0.55rem;
  margin-right: auto;
  font: 700 1.15rem var(--font-serif);
}

.wordmark .swatch { width: 1.2rem; height: 1.2rem; }

.tagline { margin-left: 0.4rem; font: 0.82rem var(--font-sans); color: var(--muted-foreground); }
.top-bar .badge { background: var(--card); color: var(--muted-foreground); }

@media (width < 64rem) {
  .tagline { display: none; }
}

@media (width < 46rem) {
  .top-bar > label { order: -1; }
  .wordmark { order: -2; gap: 0.4rem; font-size: 1.05rem; }
  .top-bar #source { flex: 1 1 12rem; }
}

/* Each standing has one fill, in every chart. Unknown is hatched, so it can't pass for a rate. */
[data-standing] { background: var(--fill); color: var(--on-fill); }
[data-standing="strong"] { --fill: var(--strong); --on-fill: light-dark(#fff, #0c1e26); }
[data-standing="fair"] { --fill: var(--fair); --on-fill: light-dark(#0c2530, #fff); }

[data-standing="thin"] {
  --fill: light-dark(#cfe1e7, #2b434d);
  --on-fill: light-dark(#16323e, #e2eff4);
}

[data-standing="failing"] { --fill: light-dark(#bd332b, #c93d34); --on-fill: #fff; }

[data-standing="unknown"] {
  --fill: repeating-linear-gradient(135deg, var(--hatch) 0 2px, var(--under-hatch) 2px 6px);
  --under-hatch: light-dark(#fce3b0, #553a10);
  --on-fill: light-dark(#432500, #ffeecb);
}

/* These fills are the evidence, so neither a printer nor high contrast may drop them. */
[data-standing], .bar, .swatch, .pin, .venn {
  print-color-adjust: exact;
  forced-color-adjust: none;
}

/* A chosen row or card keeps its fill in high contrast, so it has to keep its ink too. */
.plain[aria-pressed="true"] { color: var(--foreground); }

.swatch { display: inline-block; flex: none; width: 0.85rem; height: 0.85rem; border-radius: 3px; }

.pin {
  flex: none;
  padding-inline: 5px;
  border-radius: 8px;
  background: var(--foreground);
  color: var(--background);
  font-size: 10.5px;
  font-weight: 700;
  line-height: 16px;
  text-align: center;
}

.bar { display: flex; height: 10px; }
.bar > * { transition: width 0.3s; }

.rate {
  display: grid;
  grid-template-columns: minmax(6rem, 1fr) 4.2rem;
  align-items: center;
  gap: 0.5rem;
}

.rate > :last-child { font-weight: 600; text-align: end; font-variant-numeric: tabular-nums; }
.track { overflow: hidden; border-radius: 2px; box-shadow: 0 0 0 1px var(--border); }

.standing {
  padding: 0.1rem 0.6rem;
  border-radius: 1rem;
  font-size: 0.78rem;
  font-weight: 600;
  white-space: nowrap;
}

/* At this size the usual hatching is too faint. */
.bar [data-standing="unknown"], .swatch[data-standing="unknown"] {
  --hatch: light-dark(#e39a1f, #c98a25);
}

.board { display: grid; grid-template-columns: minmax(0, 1fr); gap: 1rem; }

@media (46rem <= width < 75rem) {
  .board { grid-template-columns: minmax(0, 1fr) minmax(0, 1fr); }
  .board > .fleet-map { grid-column: 1 / -1; }
}

@media (width >= 75rem) {
  .board { grid-template-columns: minmax(18.5rem, 1fr) minmax(0, 2.1fr) minmax(19rem, 1fr); }
  .board > .comparison { order: -1; }
}

.panel {
  display: flex;
  flex-direction: column;
  gap: 0.75rem;
  min-width: 0;
  padding: 1rem;
  border: 1px solid var(--border);
  border-radius: 12px;
  background: var(--card);
}

.panel > header {
  display: flex;
  flex-wrap: wrap;
  align-items: start;
  justify-content: space-between;
  gap: 0.5rem 1rem;
}

.panel hgroup { flex: 1 1 14rem; overflow-wrap: anywhere; }
.panel h2 { font: 700 1.15rem / 1.25 var(--font-serif); }
.panel hgroup p { margin: 0.1rem 0 0; font-size: 0.8rem; color: var(--muted-foreground); }

label.inline {
  display: flex;
  align-items: center;
  gap: 0.5rem;
  font-size: 0.8rem;
  font-weight: 400;
  white-space: nowrap;
  color: var(--muted-foreground);
}

label.inline select { width: auto; }

.source-title { max-width: 11rem; overflow: hidden; white-space: nowrap; text-overflow: ellipsis; }

dialog h2 { font: 700 1.35rem / 1.25 var(--font-serif); }
dialog.reading { width: min(40rem, 100vw - 2rem); max-width: none; }
dialog .alert { overflow-wrap: anywhere; }
dialog pre { flex: none; overflow-x: auto; font-size: 0.78rem; }
dialog .drop-zone { padding-block: 1.5rem; }
