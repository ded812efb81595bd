// The terms and lemmas that claims about a tree use. None of this runs.

part of tree

pub spec fn Hierarchy.has(self, node: Node) -> Bool { Int(node) < @entries.size }

pub spec fn Hierarchy.has_weight(self, leaf: Node) -> Bool {
  @has(leaf) and @entries[leaf].weight is some(weight) and weight > 0
}

// Says whether `node` is `outer`, or is somewhere inside it.
pub spec fn Hierarchy.is_within(self, node: Node, outer: Node) -> Bool {
  decreases Int(node)
  claim if result { Int(outer) <= Int(node) }

  node == outer
    or (@has(node) and @entries[node].parent is some(parent) and @is_within(parent, outer))
}

pub spec fn Hierarchy.is_child_of(self, node: Node, group: Node) -> Bool {
  @has(node) and @entries[node].parent is some(parent) and parent == group
}

pub spec fn Hierarchy.has_parents(self, parents: [Node?]) -> Bool {
  parents.size == @entries.size and every at, entry in @entries { entry.parent == parents[at] }
}

// Every node of the earlier tree is in this one, with the same number and the same parent.
pub spec fn Hierarchy.extends(self, earlier: Hierarchy) -> Bool {
  earlier.entries.size <= @entries.size
    and every at, entry in earlier.entries { @entries[at].parent == entry.parent }
}

// This is the earlier tree with one more node, which is the last child of `parent`.
spec fn Hierarchy.adds_one_to(
  self,
  earlier: Hierarchy,
  node: Node,
  parent: Node,
  weight: Weight?,
) -> Bool {
  Int(node) == earlier.entries.size
    and @entries.size == earlier.entries.size + 1
    and @entries[node] == Entry { parent, weight }
    and every at, entry in earlier.entries {
      @entries[at].parent == entry.parent
        and @entries[at].weight == entry.weight
        and @entries[at].children
          == if at == Int(parent) { entry.children + [node] } else { entry.children }
    }
}

// This is the earlier tree with another weight for one leaf.
spec fn Hierarchy.reweighs(self, earlier: Hierarchy, leaf: Node, weight: Weight) -> Bool {
  @entries.size == earlier.entries.size and every at, entry in earlier.entries {
    @entries[at] == if at == Int(leaf) { Entry { ..entry, weight } } else { entry }
  }
}

spec fn is_acceptable(weight: Int, others: Int) -> Bool {
  weight >= 0 and others + weight <= Int.max_value()
}

// Returns the total weight of the leaves that are a node, or are somewhere inside it.
pub spec fn Hierarchy.weight_of(self, node: Node) -> Int {
  opaque

  claim result >= 0

  @weight_before(@entries.size, node)
}

// The same, but only of the leaves whose numbers are below `end`.
spec fn Hierarchy.weight_before(self, end: Int, node: Node) -> Int {
  decreases end
  claim result >= 0

  if not 0 < end <= @entries.size { return 0 }
  last = Node.at(@entries, end - 1)
  @weight_before(end - 1, node)
    + if @is_within(last, node) { @entries[last].weight else 0 } else { 0 }
}

pub spec fn Hierarchy.weighs(self, weights: [Weight]) -> Bool {
  weights.size == @entries.size and every node: Node {
    if @has(node) { weights[Int(node)] == @weight_of(node) }
  }
}

pub proof fn is_within_root(hierarchy: Hierarchy, node: Node, root: Node) {
  require hierarchy.has(node) and Int(root) == 0
  claim hierarchy.is_within(node, root)
  decreases Int(node)

  if hierarchy.entries[node].parent is some(parent) { is_within_root(hierarchy, parent, root) }
}

// Whatever is inside a group is within exactly one of its children.
pub proof fn is_within_one_child(hierarchy: Hierarchy, node: Node, group: Node) {
  require hierarchy.has(node) and hierarchy.has(group)
  claim hierarchy.entries[group].children.count(child => hierarchy.is_within(node, child))
    == Int(node != group and hierarchy.is_within(node, group))
  decreases Int(node)

  if hierarchy.entries[node].parent is some(parent) {
    is_within_one_child(hierarchy, parent, group)
  }
}

// No node is within two siblings.
pub proof fn is_within_one_sibling(
  hierarchy: Hierarchy,
  node: Node,
  group: Node,
  a: Node,
  b: Node,
) {
  require hierarchy.is_child_of(a, group) and hierarchy.is_child_of(b, group)
  claim if hierarchy.is_within(node, a) and hierarchy.is_within(node, b) { a == b }
  decreases Int(node)

  if hierarchy.has(node) and hierarchy.entries[node].parent is some(parent) {
    is_within_one_sibling(hierarchy, parent, group, a, b)
  }
}

// A leaf's weight is its own, and a group's is its children's.
pub proof fn weighs_its_parts(hierarchy: Hierarchy, node: Node) {
  require hierarchy.has(node)

  spec entry = hierarchy.entries[node]
  claim hierarchy.weight_of(node)
    == (entry.weight else entry.children.sum(child => hierarchy.weight_of(child)))

  weighs_its_children(hierarchy, hierarchy.entries.size, node)

  prove every child in entry.children {
    hierarchy.weight_of(child) == hierarchy.weight_before(hierarchy.entries.size, child)
  }
}

// Whatever holds a leaf that has weight has weight too.
pub proof fn has_weight_around(hierarchy: Hierarchy, outer: Node) {
  claim every leaf: Node {
    if hierarchy.has_weight(leaf) and hierarchy.is_within(leaf, outer) {
      hierarchy.weight_of(outer) > 0
    }
  }
}

proof fn weighs_its_children(hierarchy: Hierarchy, end: Int, node: Node) {
  require hierarchy.has(node) and 0 <= end <= hierarchy.entries.size

  spec entry = hierarchy.entries[node]
  spec own_weight = if Int(node) < end { entry.weight else 0 } else { 0 }
  claim hierarchy.weight_before(end, node)
    == own_weight + entry.children.sum(child => hierarchy.weight_before(end, child))

  decreases end

  if end > 0 {
    last = Node.at(hierarchy.entries, end - 1)
    weighs_its_children(hierarchy, end - 1, node)
    is_within_one_child(hierarchy, last, node)
    weighs_one_more(hierarchy, last, entry.children)
  }
}

proof fn weighs_one_more(hierarchy: Hierarchy, last: Node, nodes: [Node]) {
  require hierarchy.has(last)
  claim nodes.sum(node => hierarchy.weight_before(Int(last) + 1, node))
    == nodes.sum(node => hierarchy.weight_before(Int(last), node))
      + (hierarchy.entries[last].weight else 0) * nodes.count(
        node => hierarchy.is_within(last, node)
      )
  decreases nodes.size

  if not nodes.is_empty() { weighs_one_more(hierarchy, last, nodes[..nodes.size - 1]) }
}

pub spec fn is_ascending(nodes: [Node]) -> Bool {
  every at in 0..nodes.size {
    every earlier in 0..at { Int(nodes[earlier]) < Int(nodes[at]) }
  }
}

// In a tree that has only grown, each child keeps its position among its siblings.
pub proof fn keeps_position(was: Hierarchy, now: Hierarchy, group: Node, position: Int) {
  require now.extends(was) and was.has(group)
  require 0 <= position < was.children(group).size
  claim now.has(group)
    and position < now.children(group).size
    and now.children(group)[position] == was.children(group)[position]
  decreases position

  if position > 0 { keeps_position(was, now, group, position - 1) }
}
