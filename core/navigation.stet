// Opens a part of a layout's tree, and goes back.

part of layout

pub data NoWayBack {}

NoWayBack is Shown {
  fn text(self) -> Text { "this layout wasn't opened from another" }
}

// Returns what this layout shows. That's the root, unless something was opened.
pub fn Layout.opened(self) -> read Opened { @view.opened }

// Lays out one group alone, which needn't have a tile now. This is a reuse in every other way,
// unless `afresh` is true, which forgets all cuts.
pub fn Layout.open_group<Item: Owned>(
  self,
  tree: Tree<Item>,
  group: Node,
  bounds: Rect,
  afresh: Bool = false,
) -> Layout fails ShapeChanged | OpenError {
  claim succeeds
    == (tree.hierarchy.has_grown_from(@view.parents)
      and tree.hierarchy.has(group)
      and not tree.is_leaf(group))
  claim if succeeds {
    result.view.opened == Opened { group }
      and result.opens(self, tree.hierarchy, tree.hierarchy.weights(), bounds, afresh)
  }

  if not tree.hierarchy.has_grown_from(@view.parents) { fail ShapeChanged {} }
  @open(tree.hierarchy, Opened.of_group(tree.hierarchy, group), bounds, afresh)
}

// The same for some of one group's children, such as those in a remainder. They're cut like a new
// group, and the cuts of their own group are left alone.
pub fn Layout.open_children<Item: Owned>(
  self,
  tree: Tree<Item>,
  children: [Node],
  bounds: Rect,
  afresh: Bool = false,
) -> Layout fails ShapeChanged | OpenError {
  claim succeeds
    == (tree.hierarchy.has_grown_from(@view.parents) and are_siblings(children, tree.hierarchy))
  claim if succeeds {
    result.view.opened.is_choice_of(children)
      and result.opens(self, tree.hierarchy, tree.hierarchy.weights(), bounds, afresh)
      and not result.recut.has(result.view.opened.group)
  }

  if not tree.hierarchy.has_grown_from(@view.parents) { fail ShapeChanged {} }
  @open(tree.hierarchy, Opened.of_children(tree.hierarchy, children), bounds, afresh)
}

fn Layout.open(self, hierarchy: Hierarchy, opened: Opened, bounds: Rect, afresh: Bool) -> Layout {
  proved require opened.is_in(hierarchy)
  claim result.view.opened == opened
    and result.opens(self, hierarchy, hierarchy.weights(), bounds, afresh)
  claim opened.choice is none or not result.recut.has(opened.group)

  cuts = @view.cuts_for_opening(afresh)
  lay_out(hierarchy, bounds, @options, opened, cuts, copy @earlier + [@view])
}

pub fn Layout.can_go_back(self) -> Bool { not @earlier.is_empty() }

// Reuses the layout that this one was opened from. Cuts that were made since then are forgotten.
pub fn Layout.go_back<Item: Owned>(self, tree: Tree<Item>, bounds: Rect) -> Layout
    fails NoWayBack | ShapeChanged {
  claim succeeds == (@earlier.last() is some(last) and tree.hierarchy.has_grown_from(last.parents))
  claim if succeeds {
    @earlier.last() is some(last)
      and result.reuses(last, tree.hierarchy, tree.hierarchy.weights(), bounds, @options)
  }

  view = @earlier.last() else fail NoWayBack {}
  reuse_view(view, tree.hierarchy, bounds, @options, @earlier[..@earlier.size - 1])
}
