.spots {
  display: grid;
  grid-template-columns: repeat(auto-fit, minmax(min(16rem, 100%), 1fr));
  gap: 0.75rem;
}

.spots:empty { display: none; }

.spot {
  display: flex;
  align-items: center;
  justify-content: start;
  gap: 0.9rem;
  padding: 0.75rem;
  border: 1px solid var(--border);
  border-radius: 10px;
  text-align: start;
}

.spot:hover { background: var(--muted); }
.spot[aria-pressed="true"] { border-color: var(--ring); background: var(--selected); }

.words {
  display: grid;
  min-width: 0;
  font-size: 0.88rem;
  line-height: 1.35;
  white-space: normal;
  overflow-wrap: anywhere;
}

.missed { margin-bottom: 0.15rem; font-weight: 600; color: var(--unknown-ink); }
.words small { font-size: 0.76rem; color: var(--muted-foreground); }

/* The second circle clips a hatched copy of the first, which leaves just their overlap. */
.venn { position: relative; flex: none; width: 78px; height: 52px; }
.venn span { position: absolute; width: 52px; height: 52px; border-radius: 50%; }
.venn > span { background: var(--fair); }
.venn > span + span { left: 26px; overflow: hidden; }
.venn > span > span { left: -26px; }
