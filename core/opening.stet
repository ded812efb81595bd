// Opens a part of a layout's tree.

part of layout

// Returns what this layout shows. That's the root, unless something was opened.
pub fn Layout.opened(self) -> read Opened { @view.opened }

// Lays out one group alone, which needn't have a tile now. This is a reuse in every other way,
// unless `afresh` is true, which forgets all cuts.
pub fn Layout.open_group<Item: Owned>(
  self,
  tree: Tree<Item>,
  group: Node,
  bounds: Rect,
  afresh: Bool = false,
) -> Layout fails ShapeChanged | OpenError {
  if not tree.hierarchy.has_grown_from(@view.parents) { fail ShapeChanged {} }
  opened = Opened.of_group(tree.hierarchy, group)
  lay_out(tree.hierarchy, bounds, @options, opened, if afresh { Map() } else { @view.cuts })
}
