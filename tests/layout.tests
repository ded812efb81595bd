import random
import treemap { Layout, Options, Rect, Tiling, Tree }
import ./checks { check_rules, nodes_of, tiles_in }
import ./samples {
  drawn, flat_tree, plain, random_bounds, random_large_bounds, random_options, random_tree, rect,
}

test "groups are divided in turn, and a group that's too small is gathered whole" {
  var tree = Tree<Int>.new(0)
  tiny = tree.add_group(tree.root(), 1)
  large = tree.add_group(tree.root(), 2)
  _ = tree.add_leaf(tiny, 3, 2)
  light = tree.add_leaf(large, 4, 33)
  heavy = tree.add_leaf(large, 5, 65)

  tiles = Layout(tree, Rect { width: 100, height: 10 }).tiles
  expect tiles.map(tile => (tile.rect.x, tile.rect.width, tile.weight, tile.depth))
    == [(0, 100, 100, 0), (0, 98, 98, 1), (98, 2, 2, 1), (0, 65, 65, 2), (65, 33, 33, 2)]
  expect tiles[1].kind is :group(group, _) and group == large
  expect tiles[2..].map(tile => tile.kind) == [:remainder([tiny]), :leaf(heavy), :leaf(light)]
}

test "children go below the header and inside the padding" {
  options = Options { header_height: 10, padding: 2 }
  tiles = Layout(flat_tree([1, 1]), Rect { width: 64, height: 44 }, options).tiles
  expect tiles[0].kind is :group(_, frame) and frame.header == Rect { width: 64, height: 10 }
  expect tiles[1].rect == Rect { x: 2, y: 12, width: 30, height: 30 }
  expect tiles[2].rect == Rect { x: 32, y: 12, width: 30, height: 30 }
}

test "padding doesn't make a group too narrow for a header" {
  tiles = Layout(flat_tree([1]), Rect { width: 32, height: 100 }, Options { padding: 2 }).tiles
  expect tiles[0].kind is :group(_, frame) and frame.header == Rect { width: 32, height: 16 }
  expect tiles[1].rect == Rect { x: 2, y: 18, width: 28, height: 80 }
}

test "a tree that weighs nothing has no tiles" {
  expect Layout(flat_tree([]), Rect { width: 9, height: 9 }).tiles.is_empty()
  expect Layout(flat_tree([0, 0]), Rect { width: 9, height: 9 }).tiles.is_empty()
}

test "a root that's a leaf gets the whole rectangle" {
  nothing = List<Int>()
  tree = Tree.of(0, _ => nothing, _ => 7, id => id)
  bounds = Rect { x: 3, y: 4, width: 2, height: 2 }
  expect Layout(tree, bounds).tiles.map(tile => (tile.kind, tile.rect))
    == [(:leaf(tree.root()), bounds)]
}

test "with no pixels at all, the leaves are still in a remainder" {
  tree = flat_tree([1, 2])
  tiles = Layout(tree, Rect { width: 0, height: 9 }).tiles
  expect tiles.size == 2 and tiles[1].kind == :remainder(tree.children(tree.root()).reversed())
}

test "the rules hold for three weights in every small rectangle" {
  options = Options { tiling: each(Tiling.all), min_side: each(1, 2) }
  tree = flat_tree([each(0, 1, 5), each(1, 2, 1000), each(1, 3)])
  for width in 0..7 {
    for height in 0..7 {
      bounds = Rect { width, height }
      check_rules(tree, bounds, options, Layout(tree, bounds, options))
    }
  }
}

test "the rules hold for random trees" (seed: u64) {
  var rng = random.new(seed)
  for _ in 0..5 {
    tree = random_tree(edit rng)
    bounds = random_bounds(edit rng)
    options = random_options(edit rng)
    check_rules(tree, bounds, options, Layout(tree, bounds, options))
  }
}

test "fresh squarified tiles go from heaviest to lightest, and equal ones keep their order" (
  seed: u64,
) {
  var rng = random.new(seed)
  tree = random_tree(edit rng)
  layout = Layout(tree, random_large_bounds(edit rng))
  for at in 0..layout.tiles.size {
    own_tiles = tiles_in(layout, at).filter(tile => tile.kind is not :remainder(_))
    expect own_tiles.map(tile => (-tile.weight, tree.item(nodes_of(tile)[0]))).is_sorted()
  }
}

test "any rectangle, options and weights add up, however large" (
  bounds: Rect,
  options: Options,
  sizes: List<u32>,
  is_heavy: Bool,
) {
  // The heavy leaf brings the total to the most that a tree can weigh.
  var weights = sizes.map(size => Int(size))
  weights.push(if is_heavy { Int.max_value() - weights.sum() } else { 1 })
  tree = flat_tree(weights)
  layout = Layout(tree, bounds, options)

  var area = i128(0)
  for tile in layout.tiles[1..] { area += i128(tile.rect.width) * tile.rect.height }
  expect layout.tiles[0].kind is :group(_, frame)
    and area == i128(frame.content.width) * frame.content.height
  expect layout.tiles[1..].sum(tile => tile.weight) == weights.sum()
  expect layout.reuse(tree, bounds).tiles == layout.tiles
}

test "a header can cost all of the children their tiles" {
  tree = flat_tree(List.filled(49, 1))
  bounds = Rect { width: 32, height: 32 }
  options = Options { tiling: each(Tiling.all) }
  expect Layout(tree, bounds, options).tiles[1..].map(tile => (tile.kind, tile.rect))
    == [(:remainder(tree.children(tree.root())), rect(0, 16, 32, 16))]

  bare = Layout(tree, bounds, Options { ..options, header_height: 0 })
  expect bare.tiles.count(tile => tile.kind is :leaf(_)) == 49
}

test "a row leaves a line of pixels for whatever comes after it" {
  tree = flat_tree([1_000_000, 1, 1])
  bounds = Rect { width: 10, height: 10 }
  expect drawn(tree, Layout(tree, bounds, Options { header_height: 0, min_side: 1 }))
    == [(1, rect(0, 0, 9, 10)), (2, rect(9, 0, 1, 5)), (3, rect(9, 5, 1, 5))]

  layout = Layout(tree, bounds, plain)
  expect drawn(tree, layout) == [(1, rect(0, 0, 9, 10)), (none, rect(9, 0, 1, 10))]
  expect nodes_of(layout.tiles[2]) == tree.children(tree.root())[1..]
}
