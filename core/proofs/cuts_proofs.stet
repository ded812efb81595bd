// The terms and lemmas that tie one group's tiles to its cuts. None of this runs.

part of cuts

// The earlier rows come first, with the same children in the same order.
pub spec fn Cuts.extends(self, earlier: Cuts) -> Bool {
  taken = earlier.rows.sum(row => row.size)
  earlier.rows.is_prefix_of(@rows)
    and taken <= min(earlier.order.size, @order.size)
    and every at in 0..taken { @order[at] == earlier.order[at] }
}

pub spec fn Cuts.applied_to(self, children: [Node]) -> [Node] {
  require every position in @order { 0 <= position < children.size }

  @order.map(position => children[position])
}

pub spec fn Cuts.are_followed(
  self,
  tiles: [Tile],
  content: Rect,
  children: [Node],
  hierarchy: Hierarchy,
  options: Options,
) -> Bool {
  @order.size == children.size
    and (every position in @order { 0 <= position < @order.size })
    and follow_rows(tiles, content, @applied_to(children), @rows, hierarchy, options)
}

// These tiles share out the group among its children, and follow the cuts.
pub spec fn Cuts.have_made(self, tiles: [Tile], interior: Interior) -> Bool {
  Interior { children, content, hierarchy, options, .. } = interior
  share_out(tiles, interior, children)
    and @are_followed(tiles, content, children, hierarchy, options)
}

pub spec fn Cuts.suit(self, tiling: Tiling) -> Bool { tiling is :squarified or @are_strips() }

pub spec fn Cuts.are_strips(self) -> Bool {
  are_strips(@rows) and every at, position in @order { position == at }
}

// Only the places of a group's own children decide whether its cuts are followed.
pub proof fn are_still_followed(
  cuts: Cuts,
  was: [Tile],
  now: [Tile],
  content: Rect,
  children: [Node],
  hierarchy: Hierarchy,
  options: Options,
) {
  require cuts.are_followed(was, content, children, hierarchy, options)
  require every child in children { place_of(now, child) == place_of(was, child) }
  claim cuts.are_followed(now, content, children, hierarchy, options)
}

pub proof fn lines_up_each(cuts: Cuts, children: [Node], child: Node) {
  require children.has(child)
    and cuts.order.size == children.size
    and every position in cuts.order { 0 <= position < cuts.order.size }
  claim cuts.applied_to(children).has(child)
}

pub proof fn lie_as_cuts_say(
  tiles: [Tile],
  content: Rect,
  order: [Node],
  rows: [Row],
  hierarchy: Hierarchy,
  options: Options,
  at: Int,
  later: Int,
) {
  require follow_rows(tiles, content, order, rows, hierarchy, options)
    and 0 <= at < later < order.size
  claim if place_of(tiles, order[at]) is some(rect)
      and place_of(tiles, order[later]) is some(other) {
    later < rows.sum(row => row.size)
      and ends_before(rect, edge_between(rows, at, later), other.x, other.y)
  }

  weights = order.map(child => hierarchy.weight_of(child))
  places = order.map(child => place_of(tiles, child))
  if places[at] is not none and places[later] is not none {
    lie_as_rows_say(content, weights, rows, places[..rows.sum(row => row.size)], at, later)
  }
}
