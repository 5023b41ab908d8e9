.bands { display: flex; flex: 1 0 auto; flex-direction: column; gap: 0.4rem; padding-bottom: 2px; }
.bands.scrolls { height: 48rem; overflow: hidden auto; }

/* It keeps its line while it's empty, so that showing it can't change whether the map fits. */
.goes-on { min-height: 1lh; margin: 0; font-size: 0.8rem; color: var(--muted-foreground); }

.band { display: flex; flex-shrink: 0; flex-direction: column; }
.band h3 { margin-bottom: 0.1rem; font-size: 0.8rem; font-weight: 600; overflow-wrap: anywhere; }

.band h3 small {
  margin-left: 0.25rem;
  font-size: 0.75rem;
  font-weight: 400;
  color: var(--muted-foreground);
}

.tiles { position: relative; flex: 1 0 auto; min-height: 6px; }

.tile {
  position: absolute;
  container-type: size;
  min-width: 0;
  min-height: 0;
  padding: 0;
  overflow: hidden;
  border: 0;  /* In high contrast a button has one, which would cover a small tile's fill. */
  border-radius: 4px;
  box-shadow: inset 0 0 0 1px var(--card);
  text-align: start;
  transition: opacity 0.2s;
}

.tile.faded { opacity: 0.16; }

.tile:hover, .tile:focus-visible {
  z-index: 1;
  outline: 2px solid var(--foreground);
  outline-offset: -2px;
}

.caption { position: absolute; inset: 4px 5px; display: none; font-size: 11px; line-height: 14px; }
.caption strong { display: block; font-size: 12px; white-space: nowrap; }

.details {
  display: none;
  flex-wrap: wrap;
  column-gap: 0.8em;
  max-height: round(down, 100cqh - 20px, 1lh);
  overflow: hidden;
}

.details span { overflow: hidden; white-space: nowrap; text-overflow: ellipsis; }
.tile .pin { position: absolute; inset: auto 3px 3px auto; }
.tile:has(.pin) .details { max-height: round(down, 100cqh - 38px, 1lh); }

/* A tile says as much as it has room for. */
@container (width >= 42px) and (height >= 20px) { .caption { display: block; } }
@container (width < 52px) { .caption { inset-inline: 3px 0; } .caption strong { font-size: 11px; } }

@container (width < 64px) {
  [data-standing="unknown"] .caption strong { font-size: 9px; letter-spacing: -0.3px; }
}

@container (width >= 72px) or ((width >= 56px) and (height >= 80px)) { .details { display: flex; } }
@container (height >= 62px) { .details { flex-flow: column; } .details span { flex: none; } }

@container (width < 32px) or (height < 22px) {
  .tile .pin { width: 6px; height: 6px; padding: 0; font-size: 0; }
}

/* Thousands of retests need more room, or their first digits would be cut off. */
@container (width < 54px) {
  .tile .pin.long { width: 6px; height: 6px; padding: 0; font-size: 0; }
}

/* A wide tile has room for its pin at the top, which leaves the lines below for its details. */
@container (width >= 96px) {
  .tile .pin { inset: 3px 3px auto auto; }
  .tile:has(.pin) .details { max-height: round(down, 100cqh - 20px, 1lh); }
}

@container (width >= 130px) and (height >= 90px) {
  .tile .pin { inset: 8px 8px auto auto; }
  .caption { inset: 9px 10px; font-size: 12px; line-height: 16px; }
  .caption strong { margin-bottom: 4px; font-size: 16px; }
}

.legend {
  display: flex;
  flex-wrap: wrap;
  justify-content: space-between;
  gap: 0.4rem;
  margin: 0;
  padding: 0;
  list-style: none;
}

.legend li {
  display: grid;
  grid-template-columns: auto 1fr;
  align-items: center;
  gap: 0 0.3rem;
  margin: 0;
  font-size: 0.72rem;
}

.legend .pin { padding-inline: 4px; }
.legend small { grid-column: 1 / -1; font-size: 0.72rem; color: var(--muted-foreground); }
