// The terms and lemmas that claims about the open part use. None of this runs.

part of opened

internal spec fn Opened.is_in(self, hierarchy: Hierarchy) -> Bool {
  hierarchy.has(@group)
    and if @choice is some(chosen) {
      is_ascending(chosen) and every child in chosen { hierarchy.is_child_of(child, @group) }
    }
}

// The same, for a tree whose nodes have these parents.
internal spec fn Opened.is_part_of(self, parents: [Node?]) -> Bool {
  Int(@group) < parents.size
    and if @choice is some(chosen) {
      is_ascending(chosen)
        and every child in chosen { Int(child) < parents.size and parents[Int(child)] == @group }
    }
}

// There's at least one of these, and all are children of one group.
internal spec fn are_siblings(nodes: [Node], hierarchy: Hierarchy) -> Bool {
  not nodes.is_empty() and any group: Node {
    every node in nodes { hierarchy.is_child_of(node, group) }
  }
}

internal spec fn Opened.is_choice_of(self, named: [Node]) -> Bool {
  @choice is some(chosen) and every node: Node { chosen.has(node) == named.has(node) }
}

internal spec fn Opened.choice_of(self, group: Node) -> List<Node>? {
  if group == @group { @choice } else { none }
}

internal spec fn Opened.children_of(self, hierarchy: Hierarchy, group: Node) -> [Node] {
  if @choice_of(group) is some(chosen) { return chosen }
  if hierarchy.has(group) { hierarchy.children(group) } else { [] }
}

// Says whether a node is the open group or inside it, or for a choice, one of those or inside one.
internal spec fn Opened.holds(self, hierarchy: Hierarchy, node: Node) -> Bool {
  chosen = @choice else return hierarchy.is_within(node, @group)
  any child in chosen { hierarchy.is_within(node, child) }
}

// Returns what a node weighs while this is open.
internal spec fn Opened.weight_of(self, hierarchy: Hierarchy, node: Node) -> Int {
  if node == @group and @choice is some(chosen) {
    chosen.sum(child => hierarchy.weight_of(child))
  } else {
    hierarchy.weight_of(node)
  }
}

// A node that's within any of a choice is within just one.
internal proof fn is_chosen_once(hierarchy: Hierarchy, group: Node, chosen: [Node], node: Node) {
  require is_ascending(chosen) and every child in chosen { hierarchy.is_child_of(child, group) }
  claim chosen.count(child => hierarchy.is_within(node, child))
    == Int(any child in chosen { hierarchy.is_within(node, child) })
  decreases chosen.size

  if chosen.last() is some(last) {
    others = chosen[..chosen.size - 1]
    is_chosen_once(hierarchy, group, others, node)
    prove every other in others {
      not (hierarchy.is_within(node, other) and hierarchy.is_within(node, last))
    } by {
      is_within_one_sibling(hierarchy, node, group, other, last)
    }
  }
}

// What's open has weight if any leaf in it has.
internal proof fn has_weight_inside(opened: Opened, hierarchy: Hierarchy) {
  claim every leaf: Node {
    if hierarchy.has_weight(leaf) and opened.holds(hierarchy, leaf) {
      opened.weight_of(hierarchy, opened.group) > 0
    }
  }

  if opened.choice is some(chosen) {
    prove every child in chosen {
      every leaf: Node {
        if hierarchy.has_weight(leaf) and hierarchy.is_within(leaf, child) {
          hierarchy.weight_of(child) > 0
        }
      }
    }
  }
}
