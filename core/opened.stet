// Says which part of a tree a layout shows.

part proofs/opened_proofs

import ./tree { Hierarchy, Node, Weight, has_weight_around, is_ascending, is_within_one_sibling }

// A group, or a choice of its children, which are listed once each in the tree's order.
pub data Opened { group: Node, choice: List<Node>? = none }

pub type OpenError = not_a_group | empty_choice | not_siblings

OpenError is Shown {
  fn text(self) -> Text {
    match self {
      :not_a_group => "only a group can be opened"
      :empty_choice => "no children were chosen"
      :not_siblings => "the chosen nodes aren't all children of one group"
    }
  }
}

internal fn Opened.of_group(hierarchy: Hierarchy, group: Node) -> Opened fails OpenError {
  claim fails == not (hierarchy.has(group) and not hierarchy.is_leaf(group))
  claim if succeeds { result == Opened { group } }

  if not hierarchy.has_group(group) { fail :not_a_group }
  Opened { group }
}

internal fn Opened.of_children(hierarchy: Hierarchy, children: [Node]) -> Opened fails OpenError {
  claim fails == not are_siblings(children, hierarchy)
  claim if succeeds { result.is_in(hierarchy) and result.is_choice_of(children) }

  first = children.first() else fail :empty_choice
  group = hierarchy.parent(first) else fail :not_siblings
  if children.any(child => hierarchy.parent(child) != group) { fail :not_siblings }

  named = Set.of(children)
  Opened { group, choice: hierarchy.children(group).filter(child => named.has(child)) }
}

// Returns the children that a group is divided among while this is open.
internal fn Opened.children(self, hierarchy: Hierarchy, group: Node) -> [Node] {
  claim result == @children_of(hierarchy, group)

  if group == @group and @choice is some(chosen) { chosen } else { hierarchy.children(group) }
}

internal fn Opened.weight(self, weights: [Weight]) -> Weight {
  chosen = @choice else return weights[Int(@group)]
  chosen.sum(child => weights[Int(child)])
}
