// The terms in which claims say that there's room for a child. None of this runs.

part room_proofs

import ../options { MinSide, Options }
import ../rect { Edge, Rect }
import ../space { Row }
import ../squarified { is_heaviest_first }
import ../tile { Tile }
import ../tree { Hierarchy, Node, Weight }
import ./shares_terms { Free, nearest }

// The two rules about what a fresh cut gathers. If strips that fit could show all of the children,
// none is gathered. A squarified remainder has its children from heaviest to lightest, and no row
// of the first of them fits in it.
pub spec fn use_their_room(
  tiles: [Tile],
  content: Rect,
  children: [Node],
  hierarchy: Hierarchy,
  options: Options,
) -> Bool {
  weights = children.map(child => hierarchy.weight_of(child))
  room = Room { content, weights, min_side: options.min_side }
  every tile in tiles {
    if tile.kind is :remainder(nodes) {
      gathered = nodes.map(node => hierarchy.weight_of(node))
      match options.tiling {
        :strips => not room.fits_strips_to(children.size)
        :squarified => is_heaviest_first(gathered)
          and no_row_fits(tile.rect, gathered, gathered.sum(), options.min_side)
      }
    }
  }
}

// A row goes right across an area that's `length` by `depth` and stands for `total`. By exact
// shares of that, each of its positive weights gets the least side each way.
pub spec fn fits(row: [Int], length: Int, depth: Int, total: Int, min_side: Int) -> Bool {
  row.sum() > 0
    and row.sum() * depth >= min_side * total
    and every weight in row { weight == 0 or weight * length >= min_side * row.sum() }
}

// No row of the first of these weights fits along the top or the left side of an area.
pub spec fn no_row_fits(area: Rect, weights: [Int], total: Int, min_side: Int) -> Bool {
  every size in 0..=weights.size {
    not fits(weights[..size], area.width, area.height, total, min_side)
      and not fits(weights[..size], area.height, area.width, total, min_side)
  }
}

// Returns the positive weights before `end` that have no place.
pub spec fn unplaced(weights: [Int], places: [Rect?], end: Int) -> [Int] {
  decreases end

  if end <= 0 or end > min(weights.size, places.size) { return [] }
  earlier = unplaced(weights, places, end - 1)
  if weights[end - 1] > 0 and places[end - 1] is none {
    earlier + [weights[end - 1]]
  } else {
    earlier
  }
}

// A content area, and the weights that are to share it in order.
pub spec data Room { content: Rect, weights: [Weight], min_side: MinSide }

// The weights in `start..end` fit as one full-width strip.
pub spec fn Room.fits_strip(self, start: Int, end: Int) -> Bool {
  0 <= start < end <= @weights.size
    and fits(@weights[start..end], @content.width, @content.height, @weights.sum(), @min_side)
}

// The positive weights before `end` can all be put in order into strips that fit.
pub spec fn Room.fits_strips_to(self, end: Int) -> Bool {
  decreases end

  0 <= end <= @weights.size
    and (@weights[..end].sum() == 0
      or any start in 0..end { @fits_strip(start, end) and @fits_strips_to(start) })
}

// These rows are strips that fit, and hold all of the positive weights from `start` on.
pub spec fn Room.fits_rows(self, start: Int, rows: [Row]) -> Bool {
  claim if result {
    0 <= start
      and start + rows.sum(row => row.size) <= @weights.size
      and every row in rows { row.edge is :top }
  }

  row = rows.first() else return 0 <= start <= @weights.size and @weights[start..].sum() == 0
  row.edge is :top
    and @fits_strip(start, start + row.size)
    and @fits_rows(start + row.size, rows[1..])
}
