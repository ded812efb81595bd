// The terms in which the public calls claim the rules of NOTES.md. None of this runs.
//
// These are the claims for each rule:
// - Exact cover: `is_covered`, under the type Layout.
// - Title bands, and the least side: `Tile.is_sound`, under the type Layout.
// - Each leaf once: `Layout.shows_each_leaf_once`.
// - Size as area: `Layout.shows_size_as_area`, whose terms are in shares_terms.stet.
// - What a fresh cut gathers: `Layout.uses_its_room`, whose terms are in room_terms.stet.
// - The allowance: `Layout.has_judged`, whose terms are in judging_proofs.stet.
// - The order of strips, and of reused cuts: `strips_keep_order` and `nothing_swaps`, in
//   order_proofs.stet.
// - Going back: `going_back_is_reusing`, in navigation_proofs.stet.
// - Finding a tile: the claims of `Layout.tile_at` and `Layout.tile_of`.
// - Adding to a group: the claims of `Tree.add_leaf` and `Tree.add_group`.

part of layout

// This is a layout of that tree in those bounds. Every call that makes a layout claims it.
spec fn Layout.shows(self, hierarchy: Hierarchy, bounds: Rect) -> Bool {
  @nests_as(hierarchy, bounds)
    and @shows_each_leaf_once(hierarchy)
    and @shows_size_as_area(hierarchy)
    and are_homes(@homes, @tiles, hierarchy, @view.opened)
}

// The tiles nest as the open part of the tree does, and each has a pixel unless the bounds have
// none.
spec fn Layout.nests_as(self, hierarchy: Hierarchy, bounds: Rect) -> Bool {
  (if @tiles.first() is some(first) { first.is_top(@view.opened.group, bounds) })
    and @view.opened.is_in(hierarchy)
    and hierarchy.has_parents(@view.parents)
    and are_from(@tiles, hierarchy, @view.opened)
    and no_node_has_two(@tiles)
    and (every at in 1..@tiles.size { is_nested(@tiles, at, hierarchy, @view.opened) })
    and (bounds.is_empty() or every tile in @tiles { not tile.rect.is_empty() })
}

// A leaf that has weight is shown once if it's in the open part, or else not at all.
spec fn Layout.shows_each_leaf_once(self, hierarchy: Hierarchy) -> Bool {
  every leaf: Node {
    if hierarchy.has_weight(leaf) {
      times_shown(@tiles, hierarchy, leaf) == Int(@view.opened.holds(hierarchy, leaf))
    }
  }
}

// Each group's tiles are what comes of cutting its rows fairly, by their weights.
spec fn Layout.shows_size_as_area(self, hierarchy: Hierarchy) -> Bool {
  every at in 0..@tiles.size {
    follows_its_cuts(@tiles, at, @view.cuts, hierarchy, @view.opened, @options)
  }
}

// A group that was cut afresh, or had no rows in the earlier cuts, gathers no child that it has
// room for.
spec fn Layout.uses_its_room(self, earlier: Map<Owner, Cuts>, hierarchy: Hierarchy) -> Bool {
  every at in 0..@tiles.size {
    uses_room_at(@tiles, at, earlier, @recut, hierarchy, @view.opened, @options)
  }
}

// Each group that has a tile was judged in its content area, starting from its earlier cuts. No
// other group is listed, or has had its cuts changed.
spec fn Layout.has_judged(
  self,
  earlier: Map<Owner, Cuts>,
  hierarchy: Hierarchy,
  weights: [Weight],
) -> Bool {
  scene = Scene { hierarchy, weights, opened: @view.opened, options: @options }
  (every at in 0..@tiles.size { is_judged_at(@tiles, at, earlier, @view.cuts, @recut, scene) })
    and leaves_others_alone(@tiles, earlier, @view.cuts, @recut, @view.opened)
}

proof fn root_holds_all(hierarchy: Hierarchy, root: Node) {
  require Int(root) == 0
  claim every leaf: Node {
    if hierarchy.has_weight(leaf) { hierarchy.is_within(leaf, root) }
  } by {
    if hierarchy.has_weight(leaf) { is_within_root(hierarchy, leaf, root) }
  }
}
