.promise {
  margin: 0;
  padding-top: 0.75rem;
  border-top: 1px solid var(--border);
  font: 1.05rem / 1.3 var(--font-serif);
}

.forecast { display: grid; gap: 0.5rem; }

.outlook p {
  display: flex;
  justify-content: space-between;
  margin: 0 0 0.15rem;
  font-size: 0.78rem;
}

.outlook strong { color: var(--unknown-ink); }
.outlook :global(.bar) { height: 14px; overflow: hidden; border-radius: 3px; }

.actions { display: flex; flex-wrap: wrap; gap: 0.5rem; }
.actions button { flex: 1 1 auto; padding-inline: 0.5rem; font-size: 0.85rem; }

.wave { outline: none; }

.last-outcome {
  display: flex;
  align-items: center;
  justify-content: space-between;
  gap: 0.5rem;
  font-size: 0.8rem;
  font-weight: 600;
}

.last-outcome:not(:has(p)) { position: absolute; }
.last-outcome p { margin: 0; overflow-wrap: anywhere; }
.last-outcome button { flex: none; }

.asks { max-height: 24rem; margin: 0; padding: 0; overflow-y: auto; list-style: none; }

.asks li {
  display: flex;
  align-items: center;
  gap: 0.6rem;
  margin: 0;
  padding-block: 0.35rem;
  border-top: 1px solid var(--border);
}

.asks li.faded { opacity: 0.4; }
.asks .pin { min-width: 2.1rem; }
.who { display: grid; min-width: 0; font-size: 0.78rem; line-height: 1.3; overflow-wrap: anywhere; }
.who small { font-size: 0.74rem; color: var(--muted-foreground); }
.who .fixed { font-weight: 600; color: var(--strong); }

.who .named {
  display: flex;
  flex-wrap: wrap;
  align-items: baseline;
  gap: 0.2rem 0.3rem;
  margin-top: 0.15rem;
  color: var(--foreground);
}

.retest { padding-inline: 0.3rem; border: 1px solid var(--input); border-radius: 4px; }

/* Beside the map, the list takes whatever height is left. */
@media (width >= 75rem) {
  .asks { flex: 1 1 10rem; max-height: none; contain: size; }
}
