// Divides one group's content area among its children.

import ./options { MinSide, Tiling }
import ./rect { Rect }
import ./space { Row, Space }
import ./squarified
import ./strips
import ./tree { Weight }

// Each weight has a place or none. If a positive weight has none, there's a remainder.
pub data Division { places: List<Rect?>, remainder: Rect? }

// Follows the rows that were chosen before, and then adds rows for the weights that come after
// them. For the squarified tiling, those should be sorted heaviest first.
pub fn divide(
  content: Rect,
  weights: [Weight],
  edit rows: List<Row>,
  tiling: Tiling,
  min_side: MinSide,
) -> Division {
  require rows.sum(row => row.size) <= weights.size

  var space = Space.new(content, weights.sum(), min_side)
  for row in rows {
    space.add_row(row.edge, weights[space.places.size..][..row.size])
  }

  while next_row(space, weights[space.places.size..], rows.last(), tiling) is some(row) {
    space.add_row(row.edge, weights[space.places.size..][..row.size])
    rows.push(row)
  }

  var places = space.places
  places.grow_to(weights.size, none)
  Division { places, remainder: if space.free_weight > 0 { space.free } else { none } }
}

fn next_row(space: Space, waiting: [Weight], previous: Row?, tiling: Tiling) -> Row? {
  match tiling {
    :squarified => squarified.next_row(space, waiting)
    :strips => strips.next_row(space, waiting, previous)
  }
}
