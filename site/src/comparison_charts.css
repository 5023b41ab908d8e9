.comparison { gap: 0.5rem; }
.key { display: flex; flex-wrap: wrap; gap: 0 1rem; margin: 0; font-size: 0.75rem; }
.key > span { display: flex; align-items: center; gap: 0.35rem; }
.pilot { background: var(--foreground); }
.swatch.pilot { height: 4px; }

.swatch.everyone {
  width: 1.2rem;
  height: 9px;
  background: linear-gradient(90deg, var(--strong) 33%, var(--fair) 0 66%, var(--hatch) 0);
}

.charts {
  display: grid;
  flex: 1;
  grid-template-columns: repeat(auto-fit, minmax(15rem, 1fr));
  align-content: space-between;
  gap: 0.4rem 1.5rem;
}

.chart h3 {
  padding-block: 0.3rem 0.1rem;
  border-top: 1px solid var(--border);
  font-size: 0.8rem;
  font-weight: 600;
}

.rows { margin-inline: -0.4rem; }
.more { min-height: 1.75rem; font-size: 0.8rem; }

.chart-row {
  display: grid;
  grid-template-columns: 5.9rem minmax(0, 1fr) 1.9rem;
  align-items: center;
  gap: 0 0.4rem;
  width: 100%;
  min-height: 0;
  padding: 3px 0.4rem;
  border-radius: 6px;
  outline-offset: -2px;
  text-align: start;
}

.chart-row:hover { background: var(--secondary); }

.chart-row[aria-pressed="true"] {
  background: var(--selected);
  box-shadow: inset 0 0 0 1px var(--ring);
}

.chart-row.faded > :global(*) { opacity: 0.45; }

.name {
  grid-row: span 2;
  font-size: 0.8rem;
  line-height: 1.2;
  white-space: normal;
  overflow-wrap: anywhere;
}

/* If one name is long, each goes above its bars, which keeps the chart to one scale. */
.long-names .chart-row { grid-template-columns: minmax(0, 1fr) 1.9rem; padding-block: 5px; }
.long-names .chart-row + .chart-row { margin-top: 0.4rem; }
.long-names .name { grid-row: auto; grid-column: 1 / -1; }

.chart-row .bar:has(.pilot) { height: 4px; }

.share {
  font-size: 0.68rem;
  line-height: 12px;
  text-align: end;
  font-variant-numeric: tabular-nums;
}

.of-pilot { font-weight: 600; }
.of-fleet { color: var(--muted-foreground); }

.selection-bar {
  position: fixed;
  z-index: 5;
  inset: auto 0.75rem 1rem;
  display: flex;
  align-items: center;
  gap: 1rem;
  width: fit-content;
  margin-inline: auto;
  border-radius: 12px;
  background: var(--foreground);
  color: var(--background);
  font-size: 0.85rem;
}

.selection-bar:has(p) { padding: 0.5rem 0.5rem 0.5rem 1rem; box-shadow: 0 6px 24px #0004; }
.selection-bar p { margin: 0; overflow-wrap: anywhere; }
.selection-bar button { flex: none; background: var(--background); color: var(--foreground); }
