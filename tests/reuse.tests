import random
import treemap { Layout, Node, Options, Rect, ShapeChanged, Tiling, Tree }
import ./checks { check_rules, check_rules_but_cover, check_settled, nodes_of }
import ./histories { Step, random_reuses }
import ./samples {
  board, flat_tree, plain, random_bounds, random_large_bounds, random_options, random_tree,
  random_weight,
}

// Returns the rectangle of each node that has a tile of its own, by its item.
fn places(tree: Tree<Int>, layout: Layout) -> Map<Int, Rect> {
  own_tiles = layout.tiles.filter(tile => tile.kind is not :remainder(_))
  Map.of(own_tiles, tile => (tree.item(nodes_of(tile)[0]), tile.rect))
}

test "tiles stay where they are when a light one becomes the heaviest" {
  first = Layout(flat_tree([2, 1, 1]), board, plain)
  changed = flat_tree([1, 1, 4])
  kept = places(changed, first.reuse(changed, board))
  expect kept[1] == Rect { width: 10, height: 40 }
  expect kept[2] == Rect { x: 10, width: 50, height: 8 }
  expect kept[3] == Rect { x: 10, y: 8, width: 50, height: 32 }

  expect places(changed, Layout(changed, board, plain))[3] == Rect { width: 40, height: 40 }
}

test "a tile that shrinks is gathered, and comes back where it was" {
  options = Options { ..plain, tiling: each(Tiling.all) }
  tree = flat_tree([600, 500, 400, 300])
  first = Layout(tree, board, options)
  shrunk = flat_tree([600, each(0, 1), 400, 300])
  second = first.reuse(shrunk, board)
  expect not places(shrunk, second).has(2)
  expect second.reuse(tree, board).tiles == first.tiles
}

test "a group that's out of sight for a while keeps its cuts" {
  wide = Rect { width: 120, height: 40 }
  var tree = Tree<Int>.new(0)
  group = tree.add_group(tree.root(), 1)
  beside = tree.add_leaf(tree.root(), 2, 3)
  first = tree.add_leaf(group, 3, 2)
  second = tree.add_leaf(group, 4, 1)
  var layout = Layout(tree, wide, plain)

  // The group is gathered, or else it weighs nothing.
  tree.set_weight(beside, 3000)
  tree.set_weight(first, each(2, 0))
  tree.set_weight(second, 0)
  for _ in 0..each(1, 2) { layout = layout.reuse(tree, wide) }
  expect not places(tree, layout).has(1)

  tree.set_weight(beside, 3)
  tree.set_weight(first, 1)
  tree.set_weight(second, 2)
  kept = places(tree, layout.reuse(tree, wide))
  expect kept[3] == Rect { width: 20, height: 40 }
  expect kept[4] == Rect { x: 20, width: 40, height: 40 }
}

test "a leaf that was gathered, weighed nothing or is new gets a tile when it's large enough" {
  options = Options { ..plain, tiling: each(Tiling.all) }
  first = Layout(flat_tree([900, 1, 900, 0]), board, options)
  grown = flat_tree([900, 900, 900, 900, 900])
  expect places(grown, first.reuse(grown, board)).size == 6
}

test "a child that had no row gets a tile, whichever others stay out of sight" {
  first = Layout(flat_tree([900, 0, 0]), board, Options { ..plain, tiling: each(Tiling.all) })
  grown = flat_tree([900, 0, 900])
  expect places(grown, first.reuse(grown, board))[3] == Rect { x: 30, width: 30, height: 40 }

  beside_a_sliver = flat_tree([900, 1, 900])
  expect places(beside_a_sliver, first.reuse(beside_a_sliver, board)).has(3)
}

test "children with no row that come to weigh the same keep the order that they had" {
  first = Layout(flat_tree([900, 1, 2]), board, plain)
  even = flat_tree([900, 450, 450])
  kept = places(even, first.reuse(even, board))
  expect kept[3] == Rect { x: 30, width: 30, height: 20 }
  expect kept[2] == Rect { x: 30, y: 20, width: 30, height: 20 }
}

test "that's so in a group that had no rows at all, though its cut is fresh" {
  first = Layout(flat_tree([1, 2]), Rect { width: 0, height: 0 }, plain)
  even = flat_tree([1, 1])
  reused = first.reuse(even, board)
  expect reused.recut.is_empty()
  expect places(even, reused)[2] == Rect { width: 30, height: 40 }
  expect places(even, Layout(even, board, plain))[1] == Rect { width: 30, height: 40 }
}

test "a tree of another shape is refused" {
  first = Layout(flat_tree([1, 1]), board)
  expect first.reuse(flat_tree([1]), board) fails ShapeChanged {}

  var nested = Tree<Int>.new(0)
  _ = nested.add_leaf(nested.add_group(nested.root(), 1), 2, 1)
  expect first.reuse(nested, board) fails ShapeChanged {}
}

// Two siblings that are seen in both layouts have a cut between them that runs the same way, unless
// their group was cut afresh in between.
fn check_nothing_swapped(tree: Tree<Int>, earlier: Layout, later: Layout, recut: [Node]) {
  was = places(tree, earlier)
  now = places(tree, later)
  for tile in later.tiles {
    :group(group, _) = tile.kind else continue
    if recut.has(group) { continue }
    seen = tree.children(group)
      .map(node => tree.item(node))
      .filter(item => was.has(item) and now.has(item))
    for at, a in seen {
      for b in seen[..at] {
        expect sides(was[a], was[b]).any(side => sides(now[a], now[b]).has(side))
      }
    }
  }
}

type Side = left | right | above | below

fn sides(a: Rect, b: Rect) -> List<Side> {
  Side.all.filter(side => match side {
    :left => a.x + a.width <= b.x
    :right => b.x + b.width <= a.x
    :above => a.y + a.height <= b.y
    :below => b.y + b.height <= a.y
  })
}

test "through random changes, the rules hold, nothing swaps, and nothing moves by itself" (
  seed: u64,
) {
  var rng = random.new(seed)
  options = Options { ..random_options(edit rng), allowance: each(10, 100) }
  steps = random_reuses(edit rng, options, random_bounds, 4)
  for now, Step { tree, bounds, layout } in steps {
    check_rules(tree, bounds, options, layout)
    check_settled(tree, bounds, layout)
    for at, earlier in steps[..now] {
      recut = steps[at + 1..now + 1].flat_map(later => later.layout.recut)
      check_nothing_swapped(tree, earlier.layout, layout, recut)
    }
  }
}

test "in large bounds, fresh and reused, areas follow weights and only slivers are gathered" {
  var rng = random.new(each(0..150))
  options = random_options(edit rng)
  for Step { tree, bounds, layout } in random_reuses(edit rng, options, random_large_bounds, 4) {
    check_rules_but_cover(tree, bounds, options, layout)
  }
}

// A gathered child may have been given a row meanwhile, so the tiles are only sure to be the
// same if none was gathered.
test "after any detour that cuts nothing afresh, the old weights and bounds bring the old tiles back" {
  var rng = random.new(each(0..150))
  tree = random_tree(edit rng)
  area = Rect { width: 1 << 40, height: 1 << 40 }
  options = Options { ..random_options(edit rng), allowance: each(10, 100) }
  first = Layout(tree, area, options)
  var layout = first, changed = copy tree, recut = List<Node>()
  for _ in 0..3 {
    for leaf in tree.leaves(tree.root()) { changed.set_weight(leaf, random_weight(edit rng, 30)) }
    layout = layout.reuse(changed, random_bounds(edit rng))
    recut.extend(layout.recut)
  }

  back = layout.reuse(tree, area)
  recut.extend(back.recut)
  expect options.allowance < 100 or recut.is_empty()
  check_nothing_swapped(tree, first, back, recut)
  if recut.is_empty() and first.tiles.all(tile => tile.kind is not :remainder(_)) {
    expect back.tiles == first.tiles
  }
}

test "leaves that were tied to one strip while they weighed nothing don't stay hidden" {
  screen = Rect { width: 800, height: 600 }
  options = Options { ..plain, tiling: :strips }
  first = Layout(flat_tree([100] + List.filled(999, 0)), screen, options)
  even = flat_tree(List.filled(1000, 100))
  second = first.reuse(even, screen)
  expect second.tiles.size == 1001 and second.tiles[1].rect == Rect { width: 22, height: 22 }
  expect second.tiles == Layout(even, screen, options).tiles and second.recut == [even.root()]

  third = second.reuse(even, screen)
  expect third.tiles == second.tiles and third.recut.is_empty()
}

test "leaves that are added one reuse at a time never leave over a tenth hidden" {
  screen = Rect { width: 800, height: 600 }
  var tree = flat_tree([100])
  var layout = Layout(tree, screen, plain)
  for count in 2..=1000 {
    _ = tree.add_leaf(tree.root(), count, 100)
    layout = layout.reuse(tree, screen)
    gathered = layout.tiles.filter(tile => tile.kind is :remainder(_)).sum(tile => tile.weight)
    expect gathered * 10 <= count * 100
  }
}
