// The terms and lemmas that claims about a tree use. None of this runs.

part of tree

pub spec fn Hierarchy.has(self, node: Node) -> Bool { Int(node) < @entries.size }

pub spec fn Hierarchy.has_weight(self, leaf: Node) -> Bool {
  @has(leaf) and @entries[leaf].weight is some(weight) and weight > 0
}

// Says whether `node` is `outer`, or is somewhere inside it.
pub spec fn Hierarchy.is_within(self, node: Node, outer: Node) -> Bool {
  decreases Int(node)
  claim if result { Int(outer) <= Int(node) }

  node == outer
    or (@has(node) and @entries[node].parent is some(parent) and @is_within(parent, outer))
}

pub spec fn Hierarchy.weighs(self, weights: [Weight]) -> Bool {
  weights.size == @entries.size and every number in 0..weights.size { @adds_up(weights, number) }
}

spec fn Hierarchy.adds_up(self, weights: [Weight], number: Int) -> Bool {
  @entries.get(number) is some(entry)
    and weights.get(number) is some(weight)
    and weight == (entry.weight else entry.children.sum(child => weights.get(Int(child)) else 0))
}

pub proof fn is_within_root(hierarchy: Hierarchy, node: Node, root: Node) {
  require hierarchy.has(node) and Int(root) == 0
  claim hierarchy.is_within(node, root)
  decreases Int(node)

  if hierarchy.entries[node].parent is some(parent) { is_within_root(hierarchy, parent, root) }
}

// Whatever is inside a group is within exactly one of its children.
pub proof fn is_within_one_child(hierarchy: Hierarchy, node: Node, group: Node) {
  require hierarchy.has(node) and hierarchy.has(group)
  claim hierarchy.entries[group].children.count(child => hierarchy.is_within(node, child))
    == Int(node != group and hierarchy.is_within(node, group))
  decreases Int(node)

  if hierarchy.entries[node].parent is some(parent) {
    is_within_one_child(hierarchy, parent, group)
  }
}

pub proof fn outweighs_what_it_holds(
  hierarchy: Hierarchy,
  weights: [Weight],
  node: Node,
  outer: Node,
) {
  require hierarchy.weighs(weights) and hierarchy.has(node) and hierarchy.is_within(node, outer)
  claim weights[Int(outer)] >= weights[Int(node)]
  decreases Int(node)

  if node != outer and hierarchy.entries[node].parent is some(parent) {
    outweighs_what_it_holds(hierarchy, weights, parent, outer)
  }
}
