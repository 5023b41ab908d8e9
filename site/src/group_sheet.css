.group-sheet { width: min(28rem, 100vw); }
header { display: flex; align-items: center; justify-content: space-between; }
.finding { font: 1.05rem / 1.4 var(--font-serif); color: var(--foreground); }

section {
  display: grid;
  gap: 0.45rem;
  margin-top: 1rem;
  padding-top: 1rem;
  border-top: 1px solid var(--border);
}

section h3 { font-size: 0.9rem; }
section p { margin: 0; font-size: 0.8rem; }

.line {
  display: grid;
  grid-template-columns: 7.5rem minmax(0, 1fr);
  gap: 0 0.5rem;
  font-size: 0.82rem;
  overflow-wrap: anywhere;
}

.line :global(.rate) { grid-template-columns: minmax(0, 1fr) 4.2rem; }
.line small { grid-column: 2; }
.sign-ins { min-width: 2px; background: var(--input); }
