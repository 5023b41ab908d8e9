.method {
  display: grid;
  grid-template-columns: repeat(auto-fit, minmax(min(16rem, 100%), 1fr));
  gap: 1.25rem 2rem;
  padding: 2rem 1rem;
}

h2 { font: 700 1.05rem var(--font-serif); }
p { margin: 0.3rem 0 0; font-size: 0.85rem; color: var(--muted-foreground); }
