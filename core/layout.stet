// Lays out a tree, or the part of it that's open, by dividing each group that has a tile among its
// children.

part navigation
part proofs/layout_proofs
part proofs/cuts_proofs
part proofs/allowance_proofs
part proofs/navigation_proofs

import ./division { divide }
import ./finding { Extent, are_extents_of, are_homes, extents_of, homes_of, is_home, last_over }
import ./opened { OpenError, Opened, are_siblings, has_weight_inside, is_chosen_once }
import ./options { Allowance, Options, Tiling }
import ./proofs/room_terms { Room, no_row_fits, unplaced }
import ./proofs/shares_terms {
  are_fair, edge_between, ends_before, hide_only_slivers, keep_in_proportion,
  later_rows_change_no_edge, lie_as_rows_say, lie_in_reading_order, reads_before,
}
import ./rect { Rect }
import ./space { Row, times_covered }
import ./squarified { is_heaviest_first }
import ./strips { are_strips }
import ./tile {
  Tile, are_from, content_of, go_deeper, hidden_in, is_covered, is_in_a_group, is_listed, is_nested,
  kind_of, list_all, lists_its_children, no_node_has_two, place_in_either, place_of, tiles_of,
  times_held, times_inside, times_shown,
}
import ./tree {
  Hierarchy, Node, Tree, Weight, has_weight_around, is_within_one_child, is_within_root,
  keeps_position, weighs_its_parts,
}

pub type Layout {
  // A group's tile comes before the tiles in it, so they can be drawn in order.
  pub readonly tiles: List<Tile>,
  // The groups whose old cuts were replaced to make this layout, in the order of their tiles.
  pub readonly recut: List<Node>,
  options: Options,
  view: Frozen<View>,
  // The layouts to go back to, with the latest last. They're shared, so a reuse doesn't copy them.
  earlier: List<Frozen<View>>,
  // These are made with the tiles, so that finding one is quick and needs no tree.
  extents: List<Extent>,
  homes: List<Size?>,
}
  claim every at in 1..@tiles.size { is_in_a_group(@tiles, at) }
  claim every at in 0..@tiles.size { is_covered(@tiles, at) }
  claim every tile in @tiles { tile.is_sound(@options) }
  claim go_deeper(@tiles) and are_extents_of(@extents, @tiles)
  claim @view.suits(@options.tiling) and every view in @earlier { view.suits(@options.tiling) }

// All that a reuse needs of a layout, but for its options.
type View {
  opened: Opened,
  // A group keeps its cuts while it's out of sight, so that it comes back as it was.
  cuts: Map<Node, Cuts>,
  // An open choice takes its group's place in `cuts`, and any that the group had wait here.
  set_aside: Cuts?,
  // The shape of the tree that the cuts were made for.
  parents: List<Node?>,
}
  claim @opened.is_part_of(@parents)

// How a group was divided, in terms that depend on neither weights nor pixels. `order` holds the
// positions of its children. The rows take theirs from the front, and those that are left over
// aren't tied to a place yet.
type Cuts { order: List<Int> = [], rows: List<Row> = [] }
  claim is_permutation(@order, range_list(0, @order.size))
  claim @rows.sum(row => row.size) <= @order.size

pub data ShapeChanged {}

ShapeChanged is Shown {
  fn text(self) -> Text { "the cuts were made for a tree of another shape" }
}

// Cuts `bounds` into tiles whose areas follow the tree's weights. Whatever weighs nothing gets no
// tile, so there are none at all if the whole tree weighs nothing.
pub fn Layout.new<Item: Owned>(
  tree: Tree<Item>,
  bounds: Rect,
  options: Options = Options {},
) -> Layout {
  claim result.shows(tree.hierarchy, bounds) and result.options == options
  claim result.has_judged(Map(), tree.hierarchy, tree.hierarchy.weights())
  claim result.recut.is_empty() and result.view.opened == Opened { group: tree.root() }
  claim not result.can_go_back()
  claim every leaf: Node {
    if tree.hierarchy.has_weight(leaf) { times_shown(result.tiles, tree.hierarchy, leaf) == 1 }
  }

  proof root_holds_all(tree.hierarchy, tree.root())
  lay_out(tree.hierarchy, bounds, options, Opened { group: tree.root() }, Map(), none, [])
}

// Lays a tree out again with this layout's options and cuts, so that tiles change size but keep
// their rows and their order. The weights and the bounds may differ, and nodes may have been added
// after the old ones. Any other change to the tree's shape is refused. What's open stays open.
//
// If a group's cuts would gather more of it than a fresh cut would, by over the allowance, that
// group alone is cut afresh, and is listed in `recut`.
pub fn Layout.reuse<Item: Owned>(self, tree: Tree<Item>, bounds: Rect) -> Layout
    fails ShapeChanged {
  claim fails == not tree.hierarchy.has_grown_from(@view.parents)
  claim every was: Hierarchy {
    if was.has_parents(@view.parents) { succeeds == tree.hierarchy.extends(was) }
  }

  claim if succeeds {
    result.reuses(@view, tree.hierarchy, tree.hierarchy.weights(), bounds, @options)
      and identical(result.earlier, @earlier)
  }

  @view.reuse(tree.hierarchy, bounds, @options, @earlier)
}

// Returns the position in `tiles` of the deepest tile that holds a pixel, which is the last one
// drawn over it. A header or padding belongs to its group.
pub fn Layout.tile_at(self, x: Int, y: Int) -> Size? {
  claim result == @tiles.find_last_where(tile => tile.rect.contains(x, y))
  claim every tile in @tiles {
    if tile.rect.contains(x, y) { result is some(at) and tile.depth <= @tiles[at].depth }
  }

  last_over(@tiles, @extents, x, y)
}

// Returns the position in `tiles` of a node's own tile, or else of the remainder that holds it,
// however deep. There's none if it's outside what's open, or if it weighed nothing or didn't exist
// when this layout was made.
pub fn Layout.tile_of(self, node: Node) -> Size? {
  claim every hierarchy: Hierarchy, bounds: Rect {
    if @shows(hierarchy, bounds) { is_home(result, node, @tiles, hierarchy, @view.opened) }
  }

  try @homes.get(Int(node))
}

fn View.reuse(
  self,
  hierarchy: Hierarchy,
  bounds: Rect,
  options: Options,
  earlier: [Frozen<View>],
) -> Layout fails ShapeChanged {
  proved require @suits(options.tiling) and every view in earlier { view.suits(options.tiling) }

  if not hierarchy.has_grown_from(@parents) { fail ShapeChanged {} }
  lay_out(hierarchy, bounds, options, @opened, copy @cuts, @set_aside, earlier)
}

fn lay_out(
  hierarchy: Hierarchy,
  bounds: Rect,
  options: Options,
  opened: Opened,
  take cuts: Map<Node, Cuts>,
  take set_aside: Cuts?,
  take earlier: List<Frozen<View>>,
) -> Layout {
  proved require every view in earlier { view.suits(options.tiling) }
  proved require suit_tiling(cuts, options.tiling) and opened.is_in(hierarchy)
  proved require if set_aside is some(own) { options.tiling is :squarified or own.are_strips() }
  claim result.view.opened == opened and result.view.set_aside == old set_aside
  claim identical(result.earlier, old earlier)
  claim result.shows(hierarchy, bounds) and result.options == options
  claim are_kept(old cuts, result.view.cuts, result.recut)
  claim result.has_judged(old cuts, hierarchy, hierarchy.weights())
  claim every group in result.recut { (old cuts).has(group) and options.allowance < 100 }

  weights = hierarchy.weights()
  top = opened.group
  weight = opened.weight(weights)
  var tiles = List<Tile>(), recut = List<Node>()
  if weight > 0 {
    kind = kind_of(hierarchy, top, bounds, 0, options)
    tiles.push(Tile { kind, rect: bounds, weight, parent: none, depth: 0 })
  }

  prove weight == opened.weight_of(hierarchy, top)
  proof has_weight_inside(opened, hierarchy)

  // The list is its own queue, so a tree of any depth needs no stack.
  var at = 0
  while at < tiles.size {
    invariant 0 <= at <= tiles.size
    invariant every tile in tiles { tile.is_sound(options) }
    invariant go_deeper(tiles)
    invariant at == tiles.size or every tile in tiles { tile.depth <= tiles[at].depth + 1 }
    invariant are_from(tiles, hierarchy, opened)
    invariant if tiles.first() is some(first) { first.is_top(top, bounds) } else { weight == 0 }
    invariant every done in 0..at { lists_its_children(tiles, done, hierarchy, opened) }
    invariant every later in 1..tiles.size { is_nested(tiles, later, hierarchy, opened) }
    invariant are_kept(old cuts, cuts, recut)
      and suit_tiling(cuts, options.tiling)
      and no_node_has_two(tiles)
    invariant every done in 0..at {
      follows_its_cuts(tiles, done, cuts, hierarchy, opened, options)
    }

    invariant every done in 0..at {
      is_judged_at(tiles, done, old cuts, cuts, recut, hierarchy, opened, weights, options)
    }

    invariant leaves_others_alone(tiles[..at], old cuts, cuts, recut)
    invariant every group in recut { (old cuts).has(group) and options.allowance < 100 }
    invariant bounds.is_empty() or every tile in tiles { not tile.rect.is_empty() }

    // The groups that have been divided are covered, and each open leaf is either shown by now or
    // inside one tile that's still waiting.
    invariant every done in 0..at { is_covered(tiles, done) }
    invariant loses_no_leaf(tiles, at, hierarchy, opened)

    if tiles[at].kind is :group(group, frame) {
      spec cuts_before = cuts
      depth = tiles[at].depth + 1
      children = opened.children(hierarchy, group)
      proof can_be_divided(tiles, at, hierarchy, opened)
      (inside, is_recut) = divide_group(
        group,
        children,
        frame.content,
        at,
        depth,
        edit cuts,
        hierarchy,
        weights,
        options,
      )
      proof are_kept_in_turn(
        old cuts,
        cuts_before,
        cuts,
        recut,
        if is_recut { [group] } else { [] },
      )
      proof nests_one_more(tiles, at, inside, hierarchy, opened)
      proof follows_one_more_group(tiles, at, inside, cuts_before, cuts, hierarchy, opened, options)
      proof judges_one_more(
        tiles,
        at,
        inside,
        old cuts,
        cuts_before,
        cuts,
        recut,
        is_recut,
        hierarchy,
        opened,
        weights,
        options,
      )
      proof lists_one_more(tiles, at, inside, hierarchy, opened)
      proof covers_one_more(tiles, at, inside)
      proof hands_leaves_down(tiles, at, inside, hierarchy, opened)
      tiles.append(inside)
      if is_recut { recut.push(group) }
    } else {
      proof shows_what_it_holds(tiles, at, hierarchy, opened)
    }

    at += 1
  }

  view = Frozen.of(View { opened, cuts, set_aside, parents: hierarchy.parents() })
  extents = extents_of(tiles)
  homes = homes_of(tiles, view.parents, weights, proof_only(hierarchy), proof_only(opened))
  Layout { tiles, recut, options: copy options, view, earlier, extents, homes }
}

// Returns the tiles in a group, and whether its cuts hid so much that fresh ones replaced them.
fn divide_group(
  group: Node,
  children: [Node],
  content: Rect,
  parent: Size,
  depth: Size,
  edit cuts: Map<Node, Cuts>,
  hierarchy: Hierarchy,
  weights: [Weight],
  options: Options,
) -> (List<Tile>, Bool) {
  proved require hierarchy.weighs(weights) and can_share(children, hierarchy)
  proved require suit_tiling(cuts, options.tiling)
  spec tiles = result.0
  spec is_recut = result.1

  claim are_kept(old cuts, cuts, if is_recut { [group] } else { [] })
  claim suit_tiling(cuts, options.tiling)
  claim every other: Node { other == group or cuts.get(other) == (old cuts).get(other) }
  claim cuts.get(group) is some(own)
    and own.are_followed(tiles, content, children, hierarchy, options)
  claim share_out(tiles, content, parent, depth, children, hierarchy, options)
  claim cuts.get(group) is some(own)
    and is_judged(
      tiles,
      own,
      is_recut,
      (old cuts).get(group) else Cuts {},
      children,
      content,
      parent,
      depth,
      hierarchy,
      weights,
      options,
    )
  claim if is_recut { (old cuts).has(group) and options.allowance < 100 }

  edit group_cuts = cuts.get_or_insert(group, Cuts {})
  is_first_time = group_cuts == Cuts {}
  kept = group_cuts.follow(children, content, parent, depth, hierarchy, weights, options)
  if is_first_time { return (kept, false) }

  // A fresh cut can show no more than these hide, so most groups needn't try one.
  hidden = remainder_weight(kept)
  weight = children.sum(child => weights[Int(child)])
  if is_allowed(hidden, weight, options.allowance) { return (kept, false) }

  var fresh_cuts = Cuts {}
  fresh = fresh_cuts.follow(children, content, parent, depth, hierarchy, weights, options)
  extra = hidden - remainder_weight(fresh)
  if is_allowed(extra, weight, options.allowance) { return (kept, false) }

  group_cuts = fresh_cuts
  (fresh, true)
}

fn remainder_weight(tiles: [Tile]) -> Int {
  claim result == hidden_in(tiles)

  tiles.sum(tile => if tile.kind is :remainder(_) { tile.weight } else { 0 })
}

fn is_allowed(hidden: Int, group_weight: Weight, allowance: Allowance) -> Bool {
  i128(hidden) * 100 <= i128(group_weight) * allowance
}

// Returns the tiles in a group, and adds to the cuts if they don't reach all of its children.
fn Cuts.follow(
  edit self,
  children: [Node],
  content: Rect,
  parent: Size,
  depth: Size,
  hierarchy: Hierarchy,
  weights: [Weight],
  options: Options,
) -> List<Tile> {
  proved require hierarchy.weighs(weights) and can_share(children, hierarchy)
  claim @extends(old self) and @are_followed(result, content, children, hierarchy, options)
  claim if options.tiling is :strips and (old self).are_strips() { @are_strips() }
  claim share_out(result, content, parent, depth, children, hierarchy, options)
  claim hidden_in(result) <= children.sum(child => hierarchy.weight_of(child))
  claim if (old @rows).is_empty() and (options.tiling is :squarified or (old self).are_strips()) {
    use_their_room(result, content, children, hierarchy, options)
  }

  order = @line_up(children, weights, options.tiling)
  tiles_inside(content, parent, depth, order, edit @rows, hierarchy, weights, options)
}

// Returns the children in the order that they're offered a place. New ones join at the end, and
// those that no row has taken are put in the tiling's order.
fn Cuts.line_up(edit self, children: [Node], weights: [Weight], tiling: Tiling) -> List<Node> {
  require @order.size <= children.size
  proved require every child in children { Int(child) < weights.size }
  claim is_permutation(result, children)
  claim @order.size == children.size and @extends(old self) and result == @applied_to(children)

  claim if tiling is :strips and (old self).are_strips() { @are_strips() }

  // The squarified tiling stops at the first sliver, and would hide anything heavier behind it.
  claim if tiling is :squarified {
    is_heaviest_first(result.map(child => weights[Int(child)])[@rows.sum(row => row.size)..])
  }

  for position in @order.size..children.size {
    invariant @order.size == position and is_permutation(@order, range_list(0, position))

    @order.push(position)
  }

  if tiling is :squarified {
    @order[@rows.sum(row => row.size)..].sort_by_int(position => -weights[Int(children[position])])
  }

  proof permutation_map(@order, range_list(0, children.size), position => children[position])
  @order.map(position => children[position])
}

fn tiles_inside(
  content: Rect,
  parent: Size,
  depth: Size,
  order: [Node],
  edit rows: List<Row>,
  hierarchy: Hierarchy,
  weights: [Weight],
  options: Options,
) -> List<Tile> {
  proved require hierarchy.weighs(weights) and every child in order { hierarchy.has(child) }
  proved require are_distinct(order) and any child in order { weights[Int(child)] > 0 }
  proved require rows.sum(row => row.size) <= order.size
  proved require options.tiling is :strips
    or is_heaviest_first(order.map(child => weights[Int(child)])[rows.sum(row => row.size)..])
  claim if options.tiling is :strips and are_strips(old rows) { are_strips(rows) }
  claim follow_rows(result, content, order, rows, hierarchy, options)
  claim (old rows).is_prefix_of(rows) and rows.sum(row => row.size) <= order.size
  claim share_out(result, content, parent, depth, order, hierarchy, options)
  claim hidden_in(result) <= order.sum(child => hierarchy.weight_of(child))
  claim if (old rows).is_empty() { use_their_room(result, content, order, hierarchy, options) }

  lined_up: List<Weight> = order.map(child => weights[Int(child)])
  division = divide(content, lined_up, edit rows, options.tiling, options.min_side)
  var tiles = List<Tile>(), gathered = List<Node>(), gathered_weight = 0
  tiles.reserve(division.places.count(place => place is not none) + 1)
  for at, child in order {
    invariant every x: Int, y: Int {
      tiles.count(tile => tile.rect.contains(x, y)) == times_covered(division.places[..at], x, y)
    }

    invariant every tile in tiles {
      tile.parent == parent
        and tile.depth == depth
        and tile.is_sound(options)
        and tile.is_from(hierarchy)
    }

    invariant every tile in tiles {
      not tile.rect.is_empty() and every node in tile.nodes() { order.has(node) }
    }

    invariant no_node_has_two(tiles) and every tile in tiles { tile.kind is not :remainder(_) }
    invariant every each in 0..order.size {
      place_of(tiles, order[each]) == if each < at { division.places[each] } else { none }
    }

    invariant every done in 0..at {
      lined_up[done] == 0 or is_listed(tiles, order[done]) or gathered.has(order[done])
    }

    invariant gathered.map(node => hierarchy.weight_of(node))
      == unplaced(lined_up, division.places, at)
    invariant division.remainder is not none or gathered.is_empty()
    invariant hidden_in(tiles) == 0
      and gathered_weight <= order[..at].sum(node => hierarchy.weight_of(node))
    invariant gathered_weight == gathered.sum(node => hierarchy.weight_of(node))
    invariant every node in gathered { order.has(node) and hierarchy.weight_of(node) > 0 }
    invariant every done in 0..at {
      lined_up[done] == 0 or division.places[done] is not none or not gathered.is_empty()
    }

    invariant every leaf: Node {
      if hierarchy.has_weight(leaf) {
        times_held(tiles, hierarchy, leaf) + gathered.count(node => hierarchy.is_within(leaf, node))
          == order[..at].count(node => hierarchy.is_within(leaf, node))
      }
    }

    weight = lined_up[at]
    proof has_weight_around(hierarchy, child)
    if division.places[at] is some(rect) {
      kind = kind_of(hierarchy, child, rect, depth, options)
      tiles.push(Tile { kind, rect, weight, parent, depth })
    } else if weight > 0 {
      gathered.push(child)
      gathered_weight += weight
    }
  }

  if division.remainder is some(rect) {
    prove not gathered.is_empty()
    prove hierarchy.weight_of(gathered[0]) > 0 and gathered_weight > 0
    tiles.push(Tile { kind: :remainder(gathered), rect, weight: gathered_weight, parent, depth })
  }

  prove order.map(child => place_of(tiles, child)) == division.places
  prove order.map(child => hierarchy.weight_of(child)) == lined_up
  tiles
}
