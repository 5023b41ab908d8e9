expect tiles([], 2.0).is_empty()

test "four equal sizes quarter a square" {
  corners = tiles([5, 5, 5, 5], 1.0).map(tile => (tile.left, tile.top, tile.width))
  expect corners == [(0.0, 0.0, 50.0), (0.0, 50.0, 50.0), (50.0, 0.0, 50.0), (50.0, 50.0, 50.0)]
}

fn overlap(a: Rect, b: Rect) -> F64 {
  across = min(a.left + a.width, b.left + b.width) - max(a.left, b.left)
  down = min(a.top + a.height, b.top + b.height) - max(a.top, b.top)
  max(0.0, across) * max(0.0, down)
}

test "each tile has its share of the area, and none overlap" (drawn: List<u16>, wide: u8) {
  sizes = drawn.map(size => Int(size) + 1)
  placed = tiles(sizes, (F64(wide) + 1.0) / 16.0)
  whole = Rect { left: 0.0, top: 0.0, width: 100.0, height: 100.0 }

  expect placed.size == sizes.size
  for at, tile in placed {
    area = 10_000.0 * F64(sizes[at]) / F64(sizes.sum())
    expect (tile.width * tile.height).is_near(area, 1e-6)
    expect overlap(tile, whole).is_near(area, 1e-6)
    expect placed[..at].all(other => overlap(tile, other) < 1e-6)
  }
}
