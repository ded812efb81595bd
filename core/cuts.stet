// Remembers how a group was divided, so that it can be divided in the same way again.

part proofs/cuts_proofs

import ./interior { Interior, follow_rows, share_out }
import ./options { Options, Tiling }
import ./proofs/shares_terms { edge_between, ends_before, lie_as_rows_say }
import ./rect { Rect }
import ./space { Row }
import ./squarified { is_heaviest_first }
import ./strips { are_strips }
import ./tile { Tile, hidden_in, place_of }
import ./tree { Hierarchy, Node, Weight }

// How a group was divided, in terms that depend on neither weights nor pixels. `order` holds the
// positions of its children. The rows take theirs from the front, and those that are left over
// aren't tied to a place yet.
pub type Cuts { pub readonly order: List<Int>, pub readonly rows: List<Row> }
  claim is_permutation(@order, range_list(0, @order.size))
  claim @rows.sum(row => row.size) <= @order.size

// Returns cuts that have no rows yet, and so make a fresh cut when they're followed.
pub fn Cuts.new() -> Cuts { Cuts { order: [], rows: [] } }

// Returns the tiles in a group, and adds to the cuts if they don't reach all of its children.
pub fn Cuts.follow(edit self, interior: Interior) -> List<Tile> {
  spec options = interior.options

  proved require interior.can_be_divided()
  claim @extends(old self) and @have_made(result, interior)
  claim if (old self).suit(options.tiling) { @suit(options.tiling) }
  claim hidden_in(result) <= interior.weight()
  claim if (old @rows).is_empty() and (old self).suit(options.tiling) {
    interior.has_its_room_used(result)
  }

  order = @line_up(interior.children, interior.weights, interior.options.tiling)
  interior.tiles(order, edit @rows)
}

// Returns the children in the order that they're offered a place. New ones join at the end, and
// those that no row has taken are put in the tiling's order.
fn Cuts.line_up(edit self, children: [Node], weights: [Weight], tiling: Tiling) -> List<Node> {
  require @order.size <= children.size
  proved require every child in children { Int(child) < weights.size }
  claim is_permutation(result, children)
  claim @order.size == children.size and @extends(old self) and result == @applied_to(children)

  claim if tiling is :strips and (old self).are_strips() { @are_strips() }

  // The squarified tiling stops at the first sliver, and would hide anything heavier behind it.
  claim if tiling is :squarified {
    is_heaviest_first(result.map(child => weights[Int(child)])[@rows.sum(row => row.size)..])
  }

  for position in @order.size..children.size {
    invariant @order.size == position and is_permutation(@order, range_list(0, position))

    @order.push(position)
  }

  if tiling is :squarified {
    @order[@rows.sum(row => row.size)..].sort_by_int(position => -weights[Int(children[position])])
  }

  proof permutation_map(@order, range_list(0, children.size), position => children[position])
  @order.map(position => children[position])
}
