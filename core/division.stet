// Divides one group's content area among its children.

import ./options { MinSide, Tiling }
import ./rect { Rect }
import ./space { Row, Space }
import ./squarified
import ./strips
import ./tree { Weight }

// Each weight has a place or none. If a positive weight has none, there's a remainder.
pub data Division { places: List<Rect?>, remainder: Rect? }

// For the squarified tiling, the weights should be sorted heaviest first.
pub fn divide(content: Rect, weights: [Weight], tiling: Tiling, min_side: MinSide) -> Division {
  var space = Space.new(content, weights.sum(), min_side), rows = List<Row>()
  while next_row(space, weights[space.places.size..], rows.last(), tiling) is some(row) {
    space.add_row(row.edge, weights[space.places.size..][..row.size])
    rows.push(row)
  }

  var places = space.places
  places.grow_to(weights.size, none)
  Division { places, remainder: if space.free_weight > 0 { space.free } else { none } }
}

fn next_row(space: Space, waiting: [Weight], previous: Row?, tiling: Tiling) -> Row? {
  match tiling {
    :squarified => squarified.next_row(space, waiting)
    :strips => strips.next_row(space, waiting, previous)
  }
}
