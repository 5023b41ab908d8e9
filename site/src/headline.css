.headline {
  display: flex;
  flex-wrap: wrap;
  align-items: end;
  justify-content: space-between;
  gap: 1.25rem 3rem;
}

h1 {
  flex: 1 1 26rem;
  max-width: 40rem;
  font: 400 clamp(1.6rem, 1rem + 1.3vw, 2.2rem) / 1.15 var(--font-serif);
  letter-spacing: -0.015em;
  text-wrap: pretty;
}

h1 em { color: var(--unknown-ink); }

.figures {
  display: grid;
  grid-template-columns: repeat(4, auto);
  gap: 1rem 1.5rem;
  margin: 0;
}

.figures > div { padding-left: 0.9rem; border-left: 1px solid var(--border); }
.figures dt { font-size: 0.8rem; font-weight: 600; color: var(--foreground); }
.figures dd { margin: 0; font-size: 0.78rem; color: var(--muted-foreground); }

.figures .amount {
  font: 400 1.9rem / 1.2 var(--font-serif);
  font-variant-numeric: lining-nums;
  color: var(--foreground);
}

.figures > :last-child .amount { color: var(--unknown-ink); }

@media (width < 44rem) {
  /* Two figures share a line, unless they're too long to. */
  .figures { display: flex; flex-wrap: wrap; width: 100%; }
  .figures > div { flex: 1 1 40%; }
}
