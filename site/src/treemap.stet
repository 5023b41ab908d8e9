// Cuts a rectangle into tiles of given sizes, keeping them as square as it can. This is the
// squarified treemap of Bruls, Huizing and van Wijk.

pub data Rect { left: F64, top: F64, width: F64, height: F64 }

// Returns a tile for each size, in percent of a rectangle that's `aspect` times as wide as it's
// high. The sizes have to be positive, and look best with the largest first.
pub fn tiles(sizes: [Int], aspect: F64) -> List<Rect> {
  var placed = List<Rect>()
  var free = Rect { left: 0.0, top: 0.0, width: 100.0, height: 100.0 }
  while placed.size < sizes.size {
    rest = sizes[placed.size..]
    free_aspect = aspect * free.width / free.height
    is_wide = free_aspect >= 1.0
    strip = rest[..strip_length(rest, if is_wide { free_aspect } else { 1.0 / free_aspect })]

    var room = free.cut_off(F64(strip.sum()) / F64(rest.sum()), from_left: is_wide)
    for at, size in strip {
      placed.push(room.cut_off(F64(size) / F64(strip[at..].sum()), from_left: not is_wide))
    }
  }

  placed
}

// Removes a share of the rectangle from its left or its top, and returns that piece.
fn Rect.cut_off(edit self, share: F64, from_left: Bool) -> Rect {
  var piece = self
  if from_left {
    piece.width *= share
    @left += piece.width
    @width -= piece.width
  } else {
    piece.height *= share
    @top += piece.height
    @height -= piece.height
  }

  piece
}

// A strip along the short side takes tiles for as long as each makes its worst one squarer.
fn strip_length(sizes: [Int], elongation: F64) -> Size {
  short_side_squared = F64(sizes.sum()) / elongation
  var length: Size = 1
  while length < sizes.size {
    now = worst_shape(sizes[..length], short_side_squared)
    if worst_shape(sizes[..length + 1], short_side_squared) > now { break }
    length += 1
  }

  length
}

// How many times as long as it's wide the least square of a strip's tiles is.
fn worst_shape(strip: [Int], short_side_squared: F64) -> F64 {
  square = F64(strip.sum()).powi(2) / short_side_squared
  var worst = 1.0
  for size in strip {
    worst = max(worst, max(F64(size) / square, square / F64(size)))
  }

  worst
}
