// Lays out, opens and searches trees of a million nodes, in the shapes that could take too long or
// too much stack.

import random
import treemap { Layout, Options, Rect, Tiling, Tree }

const node_count = 1_000_000
const search_count = 1000
const screen = Rect { width: 1920, height: 1080 }
const poster = Rect { width: 1_000_000, height: 1_000_000 }

fn main() {
  var rng = random.new(1)
  try_tree("equal leaves", flat_tree(_ => 1))
  try_tree("uneven leaves", flat_tree(_ => 1 + rng.below(1 << rng.below(30))))
  try_tree("rising leaves", flat_tree(at => at))
  try_tree("large leaves among slivers", flat_tree(at => if at % 1000 == 0 { 1 << 30 } else { 1 }))
  try_tree("ten children in each group", nested_tree(10))
  try_tree("one child in each group", nested_tree(1))
  try_strip_search()
  try_nearly_full()
  try_recutting("rising leaves", flat_tree(at => at))
  try_recutting("ten children in each group", nested_tree(10))
  try_opening("rising leaves", flat_tree(at => at))
  try_opening("ten children in each group", nested_tree(10))
  try_opening("one child in each group", nested_tree(1))
  try_long_way_back()
  try_band_at_every_depth()
}

fn timed<T, E>(work: fn() -> T fails E) -> (T, Duration) fails E {
  start = Clock.monotonic()
  answer = work()
  (answer, Clock.monotonic() - start)
}

fn timed_layout(name: Str, tree: Tree<Int>, bounds: Rect, options: Options) -> Layout {
  (layout, took) = timed(() => Layout(tree, bounds, options))
  Console.print("{name}: {layout.tiles.size} tiles, {took.ms()} ms")
  layout
}

fn flat_tree(weight: fn(Int) -> Int) -> Tree<Int> {
  var tree = Tree<Int>.new(0)
  for at in 1..node_count { _ = tree.add_leaf(tree.root(), at, weight(at)) }
  tree
}

fn nested_tree(fanout: Int) -> Tree<Int> {
  ids = List.filled_by(node_count, id => id)
  Tree.of(
    0,
    id => ids[min(id * fanout + 1, node_count)..min((id + 1) * fanout + 1, node_count)],
    id => 1 + id % 97,
    id => id,
  )
}

// On a screen, most leaves are gathered. On the poster, most have tiles of their own.
fn try_tree(name: Str, tree: Tree<Int>) {
  for tiling in Tiling.all {
    for bounds in [screen, poster] {
      options = Options { tiling, header_height: 0 }
      layout = timed_layout("{name}, {tiling.name}, {bounds.width} wide", tree, bounds, options)
      check_totals(tree, bounds, layout)
      check_settled(tree, bounds, layout)
      try_finding(tree, bounds, layout)
    }
  }
}

// The first leaf is only seen in a strip of its own, so all of the strips have to be searched for.
fn try_strip_search() {
  tree = flat_tree(at => if at == 1 { 10 } else if at == 2 { 3_000_000 } else { 1 })
  bounds = Rect { width: 1_000_000, height: 2_000_000 }
  options = Options { tiling: :strips, header_height: 0 }
  layout = timed_layout("a search for strips", tree, bounds, options)

  if layout.tiles.any(tile => tile.kind is :remainder(_)) { panic("a leaf with room was gathered") }
  check_totals(tree, bounds, layout)
  check_settled(tree, bounds, layout)
}

// Each leaf has so little to spare that the squarest row is often too thin.
fn try_nearly_full() {
  tree = flat_tree(_ => 1)
  bounds = Rect { width: 50_000, height: 38_770 }
  options = Options { min_side: 44, header_height: 0 }
  layout = timed_layout("a nearly full group", tree, bounds, options)

  // No row fits in a remainder that's thinner than the least side, and that's what these leave.
  if layout.tiles.any(
    tile => tile.kind is :remainder(_) and min(tile.rect.width, tile.rect.height) >= 44
  ) {
    panic("a leaf with room was gathered")
  }

  check_totals(tree, bounds, layout)
  check_settled(tree, bounds, layout)
}

// Cuts that were made for the poster are the wrong ones for a thin bar, so many are replaced.
fn try_recutting(name: Str, tree: Tree<Int>) {
  bar = Rect { width: 1 << 30, height: 6 }
  for tiling in Tiling.all {
    first = Layout(tree, poster, Options { tiling, header_height: 0 })
    (layout, took) = timed(() => first.reuse(tree, bar))
    Console.print("{name}, {tiling.name}: {layout.recut.size} cut afresh, {took.ms()} ms")

    if layout.recut.is_empty() { panic("no group was cut afresh") }
    check_totals(tree, bar, layout)
    check_settled(tree, bar, layout)
  }
}

// A mouse may move a thousand times a second, so each answer should take far less than that.
fn try_finding(tree: Tree<Int>, bounds: Rect, layout: Layout) {
  var rng = random.new(2)
  leaves = tree.leaves(tree.root())
  (_, took) = timed(() => {
    for _ in 0..search_count {
      (x, y) = (rng.below(bounds.width), rng.below(bounds.height))
      at = layout.tile_at(x, y) else panic("a pixel found no tile")
      if not layout.tiles[at].rect.contains(x, y) or layout.tiles[at].kind is :group(..) {
        panic("a pixel found the wrong tile")
      }

      if layout.tile_of(leaves[rng.below(leaves.size)]) is none { panic("a leaf found no tile") }
    }
  })

  Console.print("  finding a pixel and a leaf: {(took / search_count).micros()} us")
}

// Opens all of the root's children, named backward, and then the root, and goes back twice.
fn try_opening(name: Str, tree: Tree<Int>) {
  whole = Layout(tree, poster, Options { header_height: 0 })
  ((choice, group, back), took) = timed(() => {
    first = whole.open_children(tree, tree.children(tree.root()).reversed(), poster)
    second = first.open_group(tree, tree.root(), screen)
    last = second.go_back(tree, poster).go_back(tree, poster)
    (first, second, last)
  })

  Console.print("{name}: opening twice and going back twice, {took.ms()} ms")

  check_totals(tree, poster, choice)
  check_totals(tree, screen, group)
  if back.tiles != whole.tiles { panic("going back moved a tile") }
}

fn try_long_way_back() {
  var tree = Tree<Int>.new(0)
  _ = tree.add_leaf(tree.root(), 1, 1)
  var layout = Layout(tree, screen), steps = 0
  for _ in 0..10_000 { layout = layout.open_group(tree, tree.root(), screen) }
  while layout.can_go_back() {
    layout = layout.go_back(tree, screen)
    steps += 1
  }

  if steps != 10_000 { panic("a step back was lost") }
}

fn try_band_at_every_depth() {
  tree = nested_tree(1)
  tower = Rect { width: 10, height: 4 * node_count }
  options = Options { header_heights_by_depth: List.filled_by(node_count, depth => 1 + depth % 3) }
  layout = timed_layout("a listed band at every depth", tree, tower, options)

  banded = layout.tiles.count(
    tile => tile.kind is :group(_, frame) and frame.header?.height == 1 + tile.depth % 3
  )
  if banded != node_count - 1 { panic("a group didn't get its listed band") }
  check_settled(tree, tower, layout)

  inside = layout.open_group(tree, tree.children(tree.root())[0], tower)
  if inside.go_back(tree, tower).tiles != layout.tiles { panic("going back moved a tile") }
}

fn check_settled(tree: Tree<Int>, bounds: Rect, layout: Layout) {
  again = layout.reuse(tree, bounds)
  if again.tiles != layout.tiles { panic("reusing the cuts moved a tile") }
  if not again.recut.is_empty() { panic("a group was cut afresh though nothing had changed") }
}

fn check_totals(tree: Tree<Int>, bounds: Rect, layout: Layout) {
  var area = 0, leaf_count = 0
  for tile in layout.tiles {
    match tile.kind {
      :group(..) => continue
      :leaf(_) => leaf_count += 1
      :remainder(nodes) => leaf_count += nodes.sum(node => tree.leaves(node).size)
    }

    area += tile.rect.width * tile.rect.height
  }

  if area != bounds.width * bounds.height { panic("the tiles don't add up to the rectangle") }
  if leaf_count != tree.leaves(tree.root()).size { panic("a leaf was lost or shown twice") }
}
