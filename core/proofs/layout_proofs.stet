// The terms and lemmas that layout.stet's claims use. None of this runs.

part of layout

// The tiles nest as the tree does and follow the cuts, every tile has a pixel unless the bounds
// have none, and a leaf that has weight is shown once if it's in the open part, or else not at all.
spec fn Layout.shows(self, hierarchy: Hierarchy, bounds: Rect) -> Bool {
  (if @tiles.first() is some(first) { first.is_top(@view.opened.group, bounds) })
    and @view.opened.is_in(hierarchy)
    and are_from(@tiles, hierarchy, @view.opened)
    and no_node_has_two(@tiles)
    and are_homes(@homes, @tiles, hierarchy, @view.opened)
    and hierarchy.has_parents(@view.parents)
    and (every at in 0..@tiles.size {
      follows_its_cuts(@tiles, at, @view.cuts, hierarchy, @view.opened, @options)
    })
    and (every at in 1..@tiles.size { is_nested(@tiles, at, hierarchy, @view.opened) })
    and (bounds.is_empty() or every tile in @tiles { not tile.rect.is_empty() })
    and every leaf: Node {
      if hierarchy.has_weight(leaf) {
        times_shown(@tiles, hierarchy, leaf) == Int(@view.opened.holds(hierarchy, leaf))
      }
    }
}

proof fn root_holds_all(hierarchy: Hierarchy, root: Node) {
  require Int(root) == 0
  claim every leaf: Node {
    if hierarchy.has_weight(leaf) { hierarchy.is_within(leaf, root) }
  } by {
    if hierarchy.has_weight(leaf) { is_within_root(hierarchy, leaf, root) }
  }
}

// Each group that has a tile was judged in its content area, starting from its earlier cuts. No
// other group is listed, or has had its cuts changed.
spec fn Layout.has_judged(
  self,
  earlier: Map<Owner, Cuts>,
  hierarchy: Hierarchy,
  weights: [Weight],
) -> Bool {
  scene = Scene { hierarchy, weights, opened: @view.opened, options: @options }
  (every at in 0..@tiles.size { is_judged_at(@tiles, at, earlier, @view.cuts, @recut, scene) })
    and leaves_others_alone(@tiles, earlier, @view.cuts, @recut, @view.opened)
}
