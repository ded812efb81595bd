// Opens a part of a layout's tree, and goes back.

part of layout

pub data NoWayBack {}

NoWayBack is Shown {
  fn text(self) -> Text { "this layout wasn't opened from another" }
}

// Returns what this layout shows. That's the root, unless something was opened.
pub fn Layout.opened(self) -> read Opened { @view.opened }

// Lays out one group alone, which needn't have a tile now. This is a reuse in every other way,
// unless `afresh` is true, which forgets all cuts.
pub fn Layout.open_group<Item: Owned>(
  self,
  tree: Tree<Item>,
  group: Node,
  bounds: Rect,
  afresh: Bool = false,
) -> Layout fails ShapeChanged | OpenError {
  if not tree.hierarchy.has_grown_from(@view.parents) { fail ShapeChanged {} }
  opened = Opened.of_group(tree.hierarchy, group)
  cuts: Map<Node, Cuts> = if afresh { Map() } else { @view.cuts }
  lay_out(tree.hierarchy, bounds, @options, opened, cuts, @earlier + [@view])
}

pub fn Layout.can_go_back(self) -> Bool { not @earlier.is_empty() }

// Reuses the layout that this one was opened from. Cuts that were made since then are forgotten.
pub fn Layout.go_back<Item: Owned>(self, tree: Tree<Item>, bounds: Rect) -> Layout
    fails NoWayBack | ShapeChanged {
  view = @earlier.last() else fail NoWayBack {}
  view.reuse(tree.hierarchy, bounds, @options, @earlier[..@earlier.size - 1])
}
