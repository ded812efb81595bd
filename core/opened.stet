// Says which part of a tree a layout shows.

import ./tree { Hierarchy, Node }

pub data Opened { group: Node }

pub type OpenError = not_a_group

OpenError is Shown {
  fn text(self) -> Text {
    match self {
      :not_a_group => "only a group can be opened"
    }
  }
}

internal fn Opened.of_group(hierarchy: Hierarchy, group: Node) -> Opened fails OpenError {
  if not hierarchy.has_group(group) { fail :not_a_group }
  Opened { group }
}

internal spec fn Opened.is_in(self, hierarchy: Hierarchy) -> Bool { hierarchy.has(@group) }

// The same, for a tree whose nodes have these parents.
internal spec fn Opened.is_part_of(self, parents: [Node?]) -> Bool { Int(@group) < parents.size }

internal spec fn Opened.holds(self, hierarchy: Hierarchy, node: Node) -> Bool {
  hierarchy.is_within(node, @group)
}
