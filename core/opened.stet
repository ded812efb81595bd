// Says which part of a tree a layout shows.

import ./tree { Hierarchy, Node, Weight }

// A group, or a choice of its children, which are listed once each in the tree's order.
pub data Opened { group: Node, choice: List<Node>? = none }

pub type OpenError = not_a_group | empty_choice | not_siblings

OpenError is Shown {
  fn text(self) -> Text {
    match self {
      :not_a_group => "only a group can be opened"
      :empty_choice => "no children were chosen"
      :not_siblings => "the chosen nodes aren't all children of one group"
    }
  }
}

internal fn Opened.of_group(hierarchy: Hierarchy, group: Node) -> Opened fails OpenError {
  if not hierarchy.has_group(group) { fail :not_a_group }
  Opened { group }
}

internal fn Opened.of_children(hierarchy: Hierarchy, children: [Node]) -> Opened fails OpenError {
  first = children.first() else fail :empty_choice
  group = hierarchy.parent(first) else fail :not_siblings
  if children.any(child => hierarchy.parent(child) != group) { fail :not_siblings }

  named = Set.of(children)
  Opened { group, choice: hierarchy.children(group).filter(child => named.has(child)) }
}

// Returns the children that a group is divided among while this is open.
internal fn Opened.children(self, hierarchy: Hierarchy, group: Node) -> [Node] {
  if group == @group and @choice is some(chosen) { chosen } else { hierarchy.children(group) }
}

internal fn Opened.weight(self, weights: [Weight]) -> Weight {
  chosen = @choice else return weights[Int(@group)]
  chosen.sum(child => weights[Int(child)])
}

internal spec fn Opened.is_in(self, hierarchy: Hierarchy) -> Bool {
  hierarchy.has(@group)
    and if @choice is some(chosen) {
      are_distinct(chosen) and every child in chosen { hierarchy.is_child_of(child, @group) }
    }
}

// The same, for a tree whose nodes have these parents.
internal spec fn Opened.is_part_of(self, parents: [Node?]) -> Bool {
  Int(@group) < parents.size
    and if @choice is some(chosen) {
      are_distinct(chosen)
        and every child in chosen { Int(child) < parents.size and parents[Int(child)] == @group }
    }
}

// Says whether a node is the open group or inside it, or for a choice, one of those or inside one.
internal spec fn Opened.holds(self, hierarchy: Hierarchy, node: Node) -> Bool {
  chosen = @choice else return hierarchy.is_within(node, @group)
  any child in chosen { hierarchy.is_within(node, child) }
}

// Returns what a node weighs while this is open.
internal spec fn Opened.weight_of(self, hierarchy: Hierarchy, node: Node) -> Int {
  if node == @group and @choice is some(chosen) {
    chosen.sum(child => hierarchy.weight_of(child))
  } else {
    hierarchy.weight_of(node)
  }
}

internal spec fn are_distinct(nodes: [Node]) -> Bool {
  every at in 0..nodes.size {
    every earlier in 0..at { nodes[earlier] != nodes[at] }
  }
}
