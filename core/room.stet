// The terms in which claims say that there's room for a child. None of this runs.

import ./options { MinSide }
import ./rect { Rect }
import ./space { Row }
import ./tree { Weight }

// A row goes right across an area that's `length` by `depth` and stands for `total`. By exact
// shares of that, each of its positive weights gets the least side each way.
pub spec fn fits(row: [Int], length: Int, depth: Int, total: Int, min_side: Int) -> Bool {
  row.sum() > 0
    and row.sum() * depth >= min_side * total
    and every weight in row { weight == 0 or weight * length >= min_side * row.sum() }
}

// A content area, and the weights that are to share it in order.
pub spec data Room { content: Rect, weights: [Weight], min_side: MinSide }

// The weights in `start..end` fit as one full-width strip.
pub spec fn Room.fits_strip(self, start: Int, end: Int) -> Bool {
  0 <= start < end <= @weights.size
    and fits(@weights[start..end], @content.width, @content.height, @weights.sum(), @min_side)
}

// The positive weights before `end` can all be put in order into strips that fit.
pub spec fn Room.fits_strips_to(self, end: Int) -> Bool {
  decreases end

  0 <= end <= @weights.size
    and (@weights[..end].sum() == 0
      or any start in 0..end { @fits_strip(start, end) and @fits_strips_to(start) })
}

// These rows are strips that fit, and hold all of the positive weights from `start` on.
pub spec fn Room.fits_rows(self, start: Int, rows: [Row]) -> Bool {
  claim if result {
    0 <= start
      and start + rows.sum(row => row.size) <= @weights.size
      and every row in rows { row.edge is :top }
  }

  row = rows.first() else return 0 <= start <= @weights.size and @weights[start..].sum() == 0
  row.edge is :top
    and @fits_strip(start, start + row.size)
    and @fits_rows(start + row.size, rows[1..])
}
