// Lays out a tree, or the part of it that's open, by dividing each group that has a tile among its
// children.

part navigation
part proofs/layout_proofs
part proofs/order_proofs
part proofs/allowance_proofs
part proofs/navigation_proofs

import ./cuts { Cuts, are_still_followed, lie_as_cuts_say, lines_up_each }
import ./finding { Extent, are_extents_of, are_homes, extents_of, homes_of, is_home, last_over }
import ./interior { Interior, can_share }
import ./judging { follow_or_replace, is_judged }
import ./opened { OpenError, Opened, are_siblings, has_weight_inside, is_chosen_once }
import ./options { Options }
import ./proofs/shares_terms {
  are_fair, later_rows_change_no_edge, lie_in_reading_order, reads_before,
}
import ./rect { Rect }
import ./tile {
  Tile, are_from, content_of, go_deeper, is_covered, is_in_a_group, is_nested, kind_of, list_all,
  lists_its_children, no_node_has_two, place_in_either, place_of, tiles_of, times_held,
  times_inside, times_shown,
}
import ./tree {
  Hierarchy, Node, Tree, Weight, is_within_one_child, is_within_root, keeps_position,
  weighs_its_parts,
}
import ./view { Owner, View, are_kept, are_kept_in_turn, owner_in, owner_of, suit_tiling }

pub type Layout {
  // A group's tile comes before the tiles in it, so they can be drawn in order.
  pub readonly tiles: List<Tile>,
  // The groups whose old cuts were replaced to make this layout, in the order of their tiles.
  pub readonly recut: List<Node>,
  options: Options,
  view: Frozen<View>,
  // The layouts to go back to, with the latest last. They're shared, so a reuse doesn't copy them.
  earlier: List<Frozen<View>>,
  // These are made with the tiles, so that finding one is quick and needs no tree.
  extents: List<Extent>,
  homes: List<Size?>,
}
  claim every at in 1..@tiles.size { is_in_a_group(@tiles, at) }
  claim every at in 0..@tiles.size { is_covered(@tiles, at) }
  claim every tile in @tiles { tile.is_sound(@options) }
  claim go_deeper(@tiles) and are_extents_of(@extents, @tiles)
  claim suit_tiling(@view.cuts, @options.tiling)
  claim every view in @earlier { suit_tiling(view.cuts, @options.tiling) }

pub data ShapeChanged {}

ShapeChanged is Shown {
  fn text(self) -> Text { "the cuts were made for a tree of another shape" }
}

// Cuts `bounds` into tiles whose areas follow the tree's weights. Whatever weighs nothing gets no
// tile, so there are none at all if the whole tree weighs nothing.
pub fn Layout.new<Item: Owned>(
  tree: Tree<Item>,
  bounds: Rect,
  options: Options = Options {},
) -> Layout {
  claim result.shows(tree.hierarchy, bounds) and result.options == options
  claim result.has_judged(Map(), tree.hierarchy, tree.hierarchy.weights())
  claim result.recut.is_empty() and result.view.opened == Opened { group: tree.root() }
  claim not result.can_go_back()
  claim every leaf: Node {
    if tree.hierarchy.has_weight(leaf) { times_shown(result.tiles, tree.hierarchy, leaf) == 1 }
  }

  proof root_holds_all(tree.hierarchy, tree.root())
  lay_out(tree.hierarchy, bounds, options, Opened { group: tree.root() }, Map(), [])
}

// Lays a tree out again with this layout's options and cuts, so that tiles change size but keep
// their rows and their order. The weights and the bounds may differ, and nodes may have been added
// after the old ones. Any other change to the tree's shape is refused. What's open stays open.
//
// If a group's cuts would gather more of it than a fresh cut would, by over the allowance, that
// group alone is cut afresh, and is listed in `recut`.
pub fn Layout.reuse<Item: Owned>(self, tree: Tree<Item>, bounds: Rect) -> Layout
    fails ShapeChanged {
  claim fails == not tree.hierarchy.has_grown_from(@view.parents)
  claim every was: Hierarchy {
    if was.has_parents(@view.parents) { succeeds == tree.hierarchy.extends(was) }
  }

  claim if succeeds {
    result.reuses(@view, tree.hierarchy, tree.hierarchy.weights(), bounds, @options)
      and identical(result.earlier, @earlier)
  }

  reuse_view(@view, tree.hierarchy, bounds, @options, @earlier)
}

// Returns the position in `tiles` of the deepest tile that holds a pixel, which is the last one
// drawn over it. A header or padding belongs to its group.
pub fn Layout.tile_at(self, x: Int, y: Int) -> Size? {
  claim result == @tiles.find_last_where(tile => tile.rect.contains(x, y))
  claim every tile in @tiles {
    if tile.rect.contains(x, y) { result is some(at) and tile.depth <= @tiles[at].depth }
  }

  last_over(@tiles, @extents, x, y)
}

// Returns the position in `tiles` of a node's own tile, or else of the remainder that holds it,
// however deep. There's none if it's outside what's open, or if it weighed nothing or didn't exist
// when this layout was made.
pub fn Layout.tile_of(self, node: Node) -> Size? {
  claim every hierarchy: Hierarchy, bounds: Rect {
    if @shows(hierarchy, bounds) { is_home(result, node, @tiles, hierarchy, @view.opened) }
  }

  try @homes.get(Int(node))
}

fn reuse_view(
  view: View,
  hierarchy: Hierarchy,
  bounds: Rect,
  options: Options,
  earlier: [Frozen<View>],
) -> Layout fails ShapeChanged {
  proved require suit_tiling(view.cuts, options.tiling)
  proved require every other in earlier { suit_tiling(other.cuts, options.tiling) }

  if not hierarchy.has_grown_from(view.parents) { fail ShapeChanged {} }
  lay_out(hierarchy, bounds, options, view.opened, copy view.cuts, earlier)
}

fn lay_out(
  hierarchy: Hierarchy,
  bounds: Rect,
  options: Options,
  opened: Opened,
  take cuts: Map<Owner, Cuts>,
  take earlier: List<Frozen<View>>,
) -> Layout {
  proved require every view in earlier { suit_tiling(view.cuts, options.tiling) }
  proved require suit_tiling(cuts, options.tiling) and opened.is_in(hierarchy)
  claim result.view.opened == opened and identical(result.earlier, old earlier)
  claim result.shows(hierarchy, bounds) and result.options == options
  claim are_kept(old cuts, result.view.cuts, result.recut, opened)
  claim result.has_judged(old cuts, hierarchy, hierarchy.weights())
  claim every group in result.recut {
    (old cuts).has(owner_in(group, opened)) and options.allowance < 100
  }

  weights = hierarchy.weights()
  top = opened.group
  weight = opened.weight(weights)
  var tiles = List<Tile>(), recut = List<Node>()
  if weight > 0 {
    kind = kind_of(hierarchy, top, bounds, 0, options)
    tiles.push(Tile { kind, rect: bounds, weight, parent: none, depth: 0 })
  }

  prove weight == opened.weight_of(hierarchy, top)
  proof has_weight_inside(opened, hierarchy)

  // The list is its own queue, so a tree of any depth needs no stack.
  var at = 0
  while at < tiles.size {
    invariant 0 <= at <= tiles.size
    invariant every tile in tiles { tile.is_sound(options) }
    invariant go_deeper(tiles)
    invariant at == tiles.size or every tile in tiles { tile.depth <= tiles[at].depth + 1 }
    invariant are_from(tiles, hierarchy, opened)
    invariant if tiles.first() is some(first) { first.is_top(top, bounds) } else { weight == 0 }
    invariant every done in 0..at { lists_its_children(tiles, done, hierarchy, opened) }
    invariant every later in 1..tiles.size { is_nested(tiles, later, hierarchy, opened) }
    invariant are_kept(old cuts, cuts, recut, opened)
      and suit_tiling(cuts, options.tiling)
      and no_node_has_two(tiles)
    invariant every done in 0..at {
      follows_its_cuts(tiles, done, cuts, hierarchy, opened, options)
    }

    invariant every done in 0..at {
      is_judged_at(tiles, done, old cuts, cuts, recut, hierarchy, opened, weights, options)
    }

    invariant leaves_others_alone(tiles[..at], old cuts, cuts, recut, opened)
    invariant every group in recut {
      (old cuts).has(owner_in(group, opened)) and options.allowance < 100
    }

    invariant bounds.is_empty() or every tile in tiles { not tile.rect.is_empty() }

    // The groups that have been divided are covered, and each open leaf is either shown by now or
    // inside one tile that's still waiting.
    invariant every done in 0..at { is_covered(tiles, done) }
    invariant loses_no_leaf(tiles, at, hierarchy, opened)

    if tiles[at].kind is :group(group, frame) {
      spec cuts_before = cuts
      interior = Interior {
        children: opened.children(hierarchy, group),
        content: frame.content,
        parent: at,
        depth: tiles[at].depth + 1,
        hierarchy,
        weights,
        options,
      }

      proof can_be_divided(tiles, at, hierarchy, opened)
      (inside, is_recut) = divide_group(group, opened, interior, edit cuts)
      proof are_kept_in_turn(
        old cuts,
        cuts_before,
        cuts,
        recut,
        if is_recut { [group] } else { [] },
        opened,
      )
      proof nests_one_more(tiles, at, inside, hierarchy, opened)
      proof follows_one_more_group(tiles, at, inside, cuts_before, cuts, hierarchy, opened, options)
      proof judges_one_more(
        tiles,
        at,
        inside,
        old cuts,
        cuts_before,
        cuts,
        recut,
        is_recut,
        hierarchy,
        opened,
        weights,
        options,
      )
      proof lists_one_more(tiles, at, inside, hierarchy, opened)
      proof covers_one_more(tiles, at, inside)
      proof hands_leaves_down(tiles, at, inside, hierarchy, opened)
      tiles.append(inside)
      if is_recut { recut.push(group) }
    } else {
      proof shows_what_it_holds(tiles, at, hierarchy, opened)
    }

    at += 1
  }

  view = Frozen.of(View(opened, cuts, hierarchy))
  extents = extents_of(tiles)
  homes = homes_of(tiles, view.parents, weights, proof_only(hierarchy), proof_only(opened))
  Layout { tiles, recut, options: copy options, view, earlier, extents, homes }
}

// Returns the tiles in a group, and whether its old cuts were replaced.
fn divide_group(
  group: Node,
  opened: Opened,
  interior: Interior,
  edit cuts: Map<Owner, Cuts>,
) -> (List<Tile>, Bool) {
  spec tiles = result.0
  spec is_recut = result.1
  spec options = interior.options

  proved require interior.can_be_divided() and suit_tiling(cuts, interior.options.tiling)
  claim are_kept(old cuts, cuts, if is_recut { [group] } else { [] }, opened)
  claim suit_tiling(cuts, options.tiling)
  claim every other: Owner {
    other == owner_in(group, opened) or cuts.get(other) == (old cuts).get(other)
  }

  claim cuts.get(owner_in(group, opened)) is some(own)
    and own.have_made(tiles, interior)
    and is_judged(
      tiles,
      own,
      is_recut,
      (old cuts).get(owner_in(group, opened)) else Cuts(),
      interior,
    )
  claim if is_recut {
    (old cuts).has(owner_in(group, opened)) and options.allowance < 100
  }

  owner = owner_of(group, opened)
  if edit cuts.get(owner) is some(own) { return follow_or_replace(edit own, interior) }

  // There are no old cuts to judge.
  (cuts.get_or_insert(owner, Cuts()).follow(interior), false)
}
