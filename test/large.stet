// Lays out trees of a million nodes, in the shapes that could take too long or too much stack.

import random
import treemap { Layout, Options, Rect, Tiling, Tree }

const node_count = 1_000_000

fn main() {
  var rng = random.new(1)
  try_tree("equal leaves", flat_tree(_ => 1))
  try_tree("uneven leaves", flat_tree(_ => 1 + rng.below(1 << rng.below(30))))
  try_tree("rising leaves", flat_tree(at => at))
  try_tree("large leaves among slivers", flat_tree(at => if at % 1000 == 0 { 1 << 30 } else { 1 }))
  try_tree("ten children in each group", nested_tree(10))
  try_tree("one child in each group", nested_tree(1))
}

fn flat_tree(weight: fn(Int) -> Int) -> Tree<Int> {
  var tree = Tree<Int>.new(0)
  for at in 1..node_count { _ = tree.add_leaf(tree.root(), at, weight(at)) }
  tree
}

fn nested_tree(fanout: Int) -> Tree<Int> {
  ids = List.filled_by(node_count, id => id)
  Tree.of(
    0,
    id => ids[min(id * fanout + 1, node_count)..min((id + 1) * fanout + 1, node_count)],
    id => 1 + id % 97,
    id => id,
  )
}

// On a screen, most leaves are gathered. On the poster, most have tiles of their own.
fn try_tree(name: Str, tree: Tree<Int>) {
  screen = Rect { width: 1920, height: 1080 }
  poster = Rect { width: 1_000_000, height: 1_000_000 }
  for tiling in Tiling.all {
    for bounds in [screen, poster] {
      start = Clock.monotonic()
      layout = Layout(tree, bounds, Options { tiling, header_height: 0 })
      took = Clock.monotonic() - start
      Console.print(
        "{name}, {tiling.name}, {bounds.width} wide: {layout.tiles.size} tiles, {took.ms()} ms"
      )

      check_totals(tree, bounds, layout)
      if layout.reuse(tree, bounds).tiles != layout.tiles { panic("reusing the cuts moved a tile") }
    }
  }
}

fn check_totals(tree: Tree<Int>, bounds: Rect, layout: Layout) {
  var area = 0, leaf_count = 0
  for tile in layout.tiles {
    match tile.kind {
      :group(..) => continue
      :leaf(_) => leaf_count += 1
      :remainder(nodes) => leaf_count += nodes.sum(node => tree.leaves(node).size)
    }

    area += tile.rect.width * tile.rect.height
  }

  if area != bounds.width * bounds.height { panic("the tiles don't add up to the rectangle") }
  if leaf_count != tree.leaves(tree.root()).size { panic("a leaf was lost or shown twice") }
}
