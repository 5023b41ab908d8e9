.bands { display: grid; gap: 0.4rem; max-height: 48rem; overflow: hidden auto; padding-bottom: 2px; }
.band h3 { margin-bottom: 0.1rem; font-size: 0.8rem; font-weight: 600; }
.band h3 small { margin-left: 0.25rem; font-size: 0.75rem; font-weight: 400; color: var(--muted-foreground); }
.tiles { position: relative; min-height: 6px; }

.tile {
  position: absolute;
  container-type: size;
  min-width: 0;
  min-height: 0;
  padding: 0;
  overflow: hidden;
  border-radius: 4px;
  box-shadow: inset 0 0 0 1px var(--card);
  text-align: start;
  transition: opacity 0.2s;
}

.tile.faded { opacity: 0.16; }
.tile:hover, .tile:focus-visible { z-index: 1; outline: 2px solid var(--foreground); outline-offset: -2px; }

.caption { position: absolute; inset: 4px 5px; display: none; font-size: 11px; line-height: 14px; }
.caption strong { display: block; font-size: 12px; white-space: nowrap; }
.caption span { display: none; max-height: round(down, 100cqh - 20px, 1lh); overflow: hidden; white-space: normal; }

/* A tile says as much as it has room for. */
@container (width >= 48px) and (height >= 20px) { .caption { display: block; } }
@container (width < 64px) { [data-standing="unknown"] .caption strong { font-size: 9px; } }
@container (width >= 76px) { .caption span { display: block; } }

@container (width >= 130px) and (height >= 90px) {
  .caption { inset: 9px 10px; font-size: 12px; line-height: 16px; }
  .caption strong { margin-bottom: 4px; font-size: 16px; }
}

.legend { display: flex; flex-wrap: wrap; justify-content: space-between; gap: 0.4rem 0.6rem; margin: 0; padding: 0; list-style: none; }
.legend li { display: grid; grid-template-columns: auto 1fr; align-items: center; gap: 0 0.35rem; margin: 0; font-size: 0.75rem; }
.legend small { grid-column: 1 / -1; font-size: 0.72rem; color: var(--muted-foreground); }
