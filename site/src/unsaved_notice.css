/* It stays in sight, since on a phone the changes are made far down the page. */
.unsaved:has(p) {
  position: sticky;
  z-index: 4;
  top: 0.5rem;
  display: flex;
  flex-wrap: wrap;
  align-items: center;
  gap: 0.4rem 1rem;
  margin-bottom: 1.25rem;
  padding: 0.5rem 0.5rem 0.5rem 1rem;
  border: 1px solid var(--unknown-ink);
  border-radius: 12px;
  background: var(--card);
  font-size: 0.85rem;
}

.unsaved p { flex: 1 1 16rem; margin: 0; }
