// Trees, rectangles and options for the tests. Each node's item is its position in the order of
// adding.

import random
import treemap { Allowance, Layout, Node, Options, Rect, Tiling, Tree }

pub const plain = Options { header_height: 0 }
pub const card = Rect { width: 30, height: 20 }
pub const board = Rect { width: 60, height: 40 }

pub fn flat_tree(weights: [Int]) -> Tree<Int> {
  var tree = Tree<Int>.new(0)
  for at, weight in weights {
    _ = tree.add_leaf(tree.root(), at + 1, weight) catch e { panic("{e}") }
  }

  tree
}

// Some weights are 0, and the others are all alike or differ by up to `2^spread` times.
pub fn random_weight(edit rng: random.Rng, spread: Int) -> Int {
  if rng.below(8) == 0 { 0 } else { 1 + rng.below(1 << rng.below(spread + 1)) }
}

pub fn random_tree(edit rng: random.Rng) -> Tree<Int> {
  var tree = Tree<Int>.new(0)
  var groups = List.filled(1, tree.root())
  spread = [0, 3, 8, 14, 50][rng.below(5)]
  leaves_per_group = [2, 6, 50][rng.below(3)]
  for item in 1..=rng.below(80) {
    parent = groups[rng.below(groups.size)]
    if rng.below(leaves_per_group + 1) == 0 {
      groups.push(tree.add_group(parent, item))
    } else {
      _ = tree.add_leaf(parent, item, random_weight(edit rng, spread)) catch e { panic("{e}") }
    }
  }

  tree
}

pub fn change_at_random(edit tree: Tree<Int>, edit rng: random.Rng, new_item: Int) {
  for leaf in tree.leaves(tree.root()) {
    if rng.below(3) == 0 { tree.set_weight(leaf, random_weight(edit rng, 10)) }
  }

  // A new leaf goes in the root, or beside another leaf at any depth.
  if rng.below(2) == 0 {
    leaves = tree.leaves(tree.root())
    parent = if leaves.get(rng.below(leaves.size + 3)) is some(leaf) {
      tree.parent(leaf)
    } else {
      none
    }

    _ = tree.add_leaf(parent else tree.root(), new_item, random_weight(edit rng, 10))
  }
}

pub fn random_bounds(edit rng: random.Rng) -> Rect {
  width = rng.below([6, 40, 120][rng.below(3)])
  height = rng.below([6, 40, 120][rng.below(3)])
  Rect { x: rng.below(40) - 20, y: rng.below(40) - 20, width, height }
}

// From a phone to a poster, where even deep groups have tiles.
pub fn random_large_bounds(edit rng: random.Rng) -> Rect {
  limit = [500, 4000, 1 << 40][rng.below(3)]
  Rect {
    x: rng.below(40) - 20,
    y: rng.below(40) - 20,
    width: rng.below(limit),
    height: rng.below(limit),
  }
}

pub fn random_options(edit rng: random.Rng) -> Options {
  listed_depths = if rng.below(2) == 0 { 0 } else { 1 + rng.below(4) }
  Options {
    tiling: Tiling.all[rng.below(Tiling.all.size)],
    min_side: 1 + rng.below(6),
    header_height: rng.below(8),
    header_min_width: rng.below(12),
    header_heights_by_depth: List.filled_by(listed_depths, _ => rng.below(10)),
    padding: [0, 0, 1, 3][rng.below(4)],
  }
}

pub fn rect(x: Int, y: Int, width: Int, height: Int) -> Rect { Rect { x, y, width, height } }

// Returns the item and the rectangle of each tile but the first. A remainder has no item.
pub fn drawn(tree: Tree<Int>, layout: Layout) -> List<(Int?, Rect)> {
  layout.tiles[1..].map(tile => match tile.kind {
    :leaf(node) | :group(node, _) => (some(tree.item(node)), tile.rect)
    :remainder(_) => (none, tile.rect)
  })
}

// A leaf A, a group B of the leaves D and E, and a leaf C. The items of A to E are 1 to 5.
pub fn nested_trio(a: Int, c: Int, d: Int, e: Int) -> Tree<Int> {
  var tree = Tree<Int>.new(0)
  _ = tree.add_leaf(tree.root(), 1, a)
  b = tree.add_group(tree.root(), 2)
  _ = tree.add_leaf(tree.root(), 3, c)
  _ = tree.add_leaf(b, 4, d)
  _ = tree.add_leaf(b, 5, e)
  tree
}

// A leaf A, a group B of the leaves D and E, and a group C of F and G. Their items are 1 to 7.
pub fn folders() -> Tree<Int> {
  var tree = Tree<Int>.new(0)
  _ = tree.add_leaf(tree.root(), 1, 500)
  b = tree.add_group(tree.root(), 2)
  c = tree.add_group(tree.root(), 3)
  _ = tree.add_leaf(b, 4, 240)
  _ = tree.add_leaf(b, 5, 160)
  _ = tree.add_leaf(c, 6, 60)
  _ = tree.add_leaf(c, 7, 40)
  tree
}

pub fn random_allowance(edit rng: random.Rng) -> Allowance { [0, 10, rng.below(101)][rng.below(3)] }

pub fn any_bounds(edit rng: random.Rng) -> Rect {
  if rng.below(4) == 0 { random_large_bounds(edit rng) } else { random_bounds(edit rng) }
}

// Returns every node, in the order of their items.
pub fn all_nodes(tree: Tree<Int>) -> List<Node> {
  var nodes: List<Node> = [tree.root()], at = 0
  while at < nodes.size {
    nodes.extend(tree.children(nodes[at]))
    at += 1
  }

  nodes.sorted_by(node => tree.item(node))
}

pub fn random_group(tree: Tree<Int>, edit rng: random.Rng) -> Node {
  groups = all_nodes(tree).filter(node => not tree.is_leaf(node))
  groups[rng.below(groups.size)]
}

// Returns some of a group's children in any order, perhaps more than once, unless it has none.
pub fn random_choice(tree: Tree<Int>, group: Node, edit rng: random.Rng) -> List<Node> {
  children = tree.children(group)
  if children.is_empty() { return [] }
  List.filled_by(1 + rng.below(2 * children.size), _ => children[rng.below(children.size)])
}
