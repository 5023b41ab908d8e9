.fix {
  display: grid;
  grid-template-columns: minmax(0, 1fr) auto;
  gap: 0.5rem;
  padding: 0.75rem;
  border: 1px solid var(--border);
  border-radius: var(--radius);
}

.fix button { align-self: end; }
.fix p { grid-column: 1 / -1; margin: 0; font-size: 0.8rem; }
