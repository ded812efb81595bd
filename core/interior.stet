// Makes the tiles inside one group.

part proofs/interior_proofs

import ./division { divide }
import ./options { Options }
import ./proofs/room_terms { unplaced, use_their_room }
import ./proofs/shares_terms { are_fair, hide_only_slivers, keep_in_proportion }
import ./rect { Rect }
import ./space { Row, times_covered }
import ./squarified { is_heaviest_first }
import ./strips { are_strips }
import ./tile {
  Tile, hidden_in, is_listed, kind_of, list_all, no_node_has_two, place_of, times_held,
}
import ./tree { Hierarchy, Node, Weight, has_weight_around }

// The inside of a group's tile, with all that it takes to divide it.
pub data Interior {
  children: [Node],
  content: Rect,
  // The `parent` and the `depth` that each tile inside the group gets.
  parent: Size,
  depth: Size,
  hierarchy: read Hierarchy,
  // The weight of each of the tree's nodes, by its number.
  weights: [Weight],
  options: read Options,
}

// Returns the tiles of the children, which are offered a place in this order. It adds to the rows
// if they don't reach all of the children.
pub fn Interior.tiles(self, order: [Node], edit rows: List<Row>) -> List<Tile> {
  proved require @hierarchy.weighs(@weights) and every child in order { @hierarchy.has(child) }
  proved require are_distinct(order) and any child in order { @weights[Int(child)] > 0 }
  proved require rows.sum(row => row.size) <= order.size
  proved require @options.tiling is :strips
    or is_heaviest_first(order.map(child => @weights[Int(child)])[rows.sum(row => row.size)..])
  claim if @options.tiling is :strips and are_strips(old rows) { are_strips(rows) }
  claim follow_rows(result, @content, order, rows, @hierarchy, @options)
  claim (old rows).is_prefix_of(rows) and rows.sum(row => row.size) <= order.size
  claim share_out(result, self, order)
  claim hidden_in(result) <= order.sum(child => @hierarchy.weight_of(child))
  claim if (old rows).is_empty() {
    use_their_room(result, @content, order, @hierarchy, @options)
  }

  lined_up: List<Weight> = order.map(child => @weights[Int(child)])
  division = divide(@content, lined_up, edit rows, @options.tiling, @options.min_side)
  var tiles = List<Tile>(), gathered = List<Node>(), gathered_weight = 0
  tiles.reserve(division.places.count(place => place is not none) + 1)
  for at, child in order {
    invariant every x: Int, y: Int {
      tiles.count(tile => tile.rect.contains(x, y)) == times_covered(division.places[..at], x, y)
    }

    invariant every tile in tiles {
      tile.parent == @parent
        and tile.depth == @depth
        and tile.is_sound(@options)
        and tile.is_from(@hierarchy)
    }

    invariant every tile in tiles {
      not tile.rect.is_empty() and every node in tile.nodes() { order.has(node) }
    }

    invariant no_node_has_two(tiles) and every tile in tiles { tile.kind is not :remainder(_) }
    invariant every each in 0..order.size {
      place_of(tiles, order[each]) == if each < at { division.places[each] } else { none }
    }

    invariant every done in 0..at {
      lined_up[done] == 0 or is_listed(tiles, order[done]) or gathered.has(order[done])
    }

    invariant gathered.map(node => @hierarchy.weight_of(node))
      == unplaced(lined_up, division.places, at)
    invariant division.remainder is not none or gathered.is_empty()
    invariant hidden_in(tiles) == 0
      and gathered_weight <= order[..at].sum(node => @hierarchy.weight_of(node))
    invariant gathered_weight == gathered.sum(node => @hierarchy.weight_of(node))
    invariant every node in gathered { order.has(node) and @hierarchy.weight_of(node) > 0 }
    invariant every done in 0..at {
      lined_up[done] == 0 or division.places[done] is not none or not gathered.is_empty()
    }

    invariant every leaf: Node {
      if @hierarchy.has_weight(leaf) {
        times_held(tiles, @hierarchy, leaf)
            + gathered.count(node => @hierarchy.is_within(leaf, node))
          == order[..at].count(node => @hierarchy.is_within(leaf, node))
      }
    }

    weight = lined_up[at]
    proof has_weight_around(@hierarchy, child)
    if division.places[at] is some(rect) {
      kind = kind_of(@hierarchy, child, rect, @depth, @options)
      tiles.push(Tile { kind, rect, weight, parent: @parent, depth: @depth })
    } else if weight > 0 {
      gathered.push(child)
      gathered_weight += weight
    }
  }

  if division.remainder is some(rect) {
    prove not gathered.is_empty()
    prove @hierarchy.weight_of(gathered[0]) > 0 and gathered_weight > 0
    tiles.push(Tile {
      kind: :remainder(gathered),
      rect,
      weight: gathered_weight,
      parent: @parent,
      depth: @depth,
    })
  }

  prove order.map(child => place_of(tiles, child)) == division.places
  prove order.map(child => @hierarchy.weight_of(child)) == lined_up
  tiles
}
