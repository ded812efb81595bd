// The calls that lay out a tree, reuse a layout and find its tiles. navigation.stet has those that
// open a part of it, and draft.stet makes the tiles for them all. proofs/layout_proofs.stet says
// which claim states each rule.

part navigation
part proofs/layout_proofs
part proofs/order_proofs
part proofs/navigation_proofs

import ./cuts { Cuts, lie_as_cuts_say, lines_up_each }
import ./draft { Draft, Scene, follows_its_cuts, is_judged_at, leaves_others_alone, uses_room_at }
import ./finding { Extent, are_extents_of, are_homes, extents_of, homes_of, is_home, last_over }
import ./opened { OpenError, Opened, are_siblings }
import ./options { Options }
import ./proofs/shares_terms {
  are_fair, later_rows_change_no_edge, lie_in_reading_order, reads_before,
}
import ./rect { Rect }
import ./tile {
  Tile, are_from, content_of, go_deeper, is_covered, is_in_a_group, is_nested, no_node_has_two,
  place_of, times_shown,
}
import ./tree { Hierarchy, Node, Tree, Weight, is_within_root, keeps_position }
import ./view { Owner, View, are_kept, owner_in, suit_tiling }

pub type Layout {
  // A group's tile comes before the tiles in it, so they can be drawn in order.
  pub readonly tiles: List<Tile>,
  // The groups whose old cuts were replaced to make this layout, in the order of their tiles.
  pub readonly recut: List<Node>,
  options: Options,
  view: Frozen<View>,
  // The layouts to go back to, with the latest last. They're shared, so a reuse doesn't copy them.
  earlier: List<Frozen<View>>,
  // These are made with the tiles, so that finding one is quick and needs no tree.
  extents: List<Extent>,
  homes: List<Size?>,
}
  claim every at in 1..@tiles.size { is_in_a_group(@tiles, at) }
  // A group's tiles cover its content area exactly.
  claim every at in 0..@tiles.size { is_covered(@tiles, at) }
  // A group has a title band only if its children still have room, and tiles are large enough to
  // see.
  claim every tile in @tiles { tile.is_sound(@options) }
  claim go_deeper(@tiles) and are_extents_of(@extents, @tiles)
  claim suit_tiling(@view.cuts, @options.tiling)
  claim every view in @earlier { suit_tiling(view.cuts, @options.tiling) }

pub data ShapeChanged {}

ShapeChanged is Shown {
  fn text(self) -> Text { "the cuts were made for a tree of another shape" }
}

// Cuts `bounds` into tiles whose areas follow the tree's weights. Whatever weighs nothing gets no
// tile, so there are none at all if the whole tree weighs nothing.
pub fn Layout.new<Item: Owned>(
  tree: Tree<Item>,
  bounds: Rect,
  options: Options = Options {},
) -> Layout {
  claim result.shows(tree.hierarchy, bounds) and result.options == options
  claim result.has_judged(Map(), tree.hierarchy, tree.hierarchy.weights())
  claim result.recut.is_empty() and result.view.opened == Opened { group: tree.root() }
  claim not result.can_go_back()

  // Each leaf that has weight has a tile of its own, or is in exactly one remainder.
  claim every leaf: Node {
    if tree.hierarchy.has_weight(leaf) { times_shown(result.tiles, tree.hierarchy, leaf) == 1 }
  }

  // Strips show every child if strips that fit could, and no row fits in a squarified remainder.
  claim result.uses_its_room(Map(), tree.hierarchy)

  proof root_holds_all(tree.hierarchy, tree.root())
  lay_out(tree.hierarchy, bounds, options, Opened { group: tree.root() }, Map(), [])
}

// Lays a tree out again with this layout's options and cuts, so that tiles change size but keep
// their rows and their order. The weights and the bounds may differ, and nodes may have been added
// after the old ones. Any other change to the tree's shape is refused. What's open stays open.
//
// If a group's cuts would gather more of it than a fresh cut would, by over the allowance, that
// group alone is cut afresh, and is listed in `recut`.
pub fn Layout.reuse<Item: Owned>(self, tree: Tree<Item>, bounds: Rect) -> Layout
    fails ShapeChanged {
  claim fails == not tree.hierarchy.has_grown_from(@view.parents)
  claim every was: Hierarchy {
    if was.has_parents(@view.parents) { succeeds == tree.hierarchy.extends(was) }
  }

  claim if succeeds {
    result.reuses(@view, tree.hierarchy, tree.hierarchy.weights(), bounds, @options)
      and identical(result.earlier, @earlier)
  }

  reuse_view(@view, tree.hierarchy, bounds, @options, @earlier)
}

// Returns the position in `tiles` of the deepest tile that holds a pixel, which is the last one
// drawn over it. A header or padding belongs to its group.
pub fn Layout.tile_at(self, x: Int, y: Int) -> Size? {
  claim result == @tiles.find_last_where(tile => tile.rect.contains(x, y))
  claim every tile in @tiles {
    if tile.rect.contains(x, y) { result is some(at) and tile.depth <= @tiles[at].depth }
  }

  last_over(@tiles, @extents, x, y)
}

// Returns the position in `tiles` of a node's own tile, or else of the remainder that holds it,
// however deep. There's none if it's outside what's open, or if it weighed nothing or didn't exist
// when this layout was made.
pub fn Layout.tile_of(self, node: Node) -> Size? {
  claim every hierarchy: Hierarchy, bounds: Rect {
    if @shows(hierarchy, bounds) { is_home(result, node, @tiles, hierarchy, @view.opened) }
  }

  try @homes.get(Int(node))
}

fn reuse_view(
  view: View,
  hierarchy: Hierarchy,
  bounds: Rect,
  options: Options,
  earlier: [Frozen<View>],
) -> Layout fails ShapeChanged {
  proved require suit_tiling(view.cuts, options.tiling)
  proved require every other in earlier { suit_tiling(other.cuts, options.tiling) }

  if not hierarchy.has_grown_from(view.parents) { fail ShapeChanged {} }
  lay_out(hierarchy, bounds, options, view.opened, copy view.cuts, earlier)
}

fn lay_out(
  hierarchy: Hierarchy,
  bounds: Rect,
  options: Options,
  opened: Opened,
  take cuts: Map<Owner, Cuts>,
  take earlier: List<Frozen<View>>,
) -> Layout {
  proved require every view in earlier { suit_tiling(view.cuts, options.tiling) }
  proved require suit_tiling(cuts, options.tiling) and opened.is_in(hierarchy)
  claim result.view.opened == opened and identical(result.earlier, old earlier)
  claim result.shows(hierarchy, bounds) and result.options == options
  claim are_kept(old cuts, result.view.cuts, result.recut, opened)
  claim result.uses_its_room(old cuts, hierarchy)
  claim result.has_judged(old cuts, hierarchy, hierarchy.weights())
  claim every group in result.recut {
    (old cuts).has(owner_in(group, opened)) and options.allowance < 100
  }

  weights = hierarchy.weights()
  scene = Scene { hierarchy, weights, opened, options }
  var draft = Draft(scene, bounds, cuts)
  draft.finish()

  view = Frozen.of(View(opened, take draft.cuts, hierarchy))
  extents = extents_of(draft.tiles)
  homes = homes_of(draft.tiles, view.parents, weights, proof_only(hierarchy), proof_only(opened))
  Layout {
    tiles: take draft.tiles,
    recut: take draft.recut,
    options: copy options,
    view,
    earlier,
    extents,
    homes,
  }
}
