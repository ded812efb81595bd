// Reused cuts may hide only so much more of a group than a fresh cut would.

import random
import treemap { Allowance, Layout, Opened, Options, Rect, Tree }
import ./checks { check_rules_but_cover, check_settled, tiles_in }
import ./histories { Step, random_reuses }
import ./model { Model, alone, check_against_model, gathered_weight, unframed }
import ./samples {
  any_bounds, board, card, drawn, flat_tree, nested_trio, plain, random_allowance, random_options,
  rect,
}

// A is on the left, and B is above C on the right.
fn trio(allowance: Allowance = 10) -> Layout {
  Layout(flat_tree([50, 25, 25]), card, Options { ..plain, allowance })
}

// B is on the left, and C is above A on the right.
const recut_trio: List<(Int?, Rect)> = [
  (2, rect(0, 0, 15, 20)),
  (3, rect(15, 0, 15, 16)),
  (1, rect(15, 16, 15, 4)),
]

test "a group keeps its cuts if they hide exactly the allowance" {
  tree = flat_tree([10, 50, 40])
  kept = trio().reuse(tree, card)
  expect kept.recut.is_empty()
  expect drawn(tree, kept)
    == [(2, rect(0, 0, 30, 10)), (3, rect(0, 10, 24, 10)), (none, rect(24, 10, 6, 10))]

  strict = trio(each(0, 9)).reuse(tree, card)
  expect strict.recut == [tree.root()] and drawn(tree, strict) == recut_trio
}

test "a group that would hide more is cut afresh, and later reuses follow the new cuts" {
  tree = flat_tree([11, 50, 39])
  second = Layout(flat_tree([50, 25, 25]), card, plain).reuse(tree, card)
  expect second.recut == [tree.root()] and drawn(tree, second) == recut_trio

  third = second.reuse(flat_tree([50, 25, 25]), card)
  expect third.recut.is_empty()
  expect drawn(tree, third)
    == [(2, rect(0, 0, 8, 20)), (3, rect(8, 0, 22, 7)), (1, rect(8, 7, 22, 13))]
}

test "the allowance is exact, however large the weights are" {
  unit = Int.max_value() / 100
  (over, count) = each((0, 0), (1, 1))
  tree = flat_tree([10 * unit + over, 50 * unit, 40 * unit - over])
  expect trio().reuse(tree, card).recut.size == count
}

test "a fresh cut orders equal weights as a fresh layout does, and not as the old cuts did" {
  narrow = Rect { width: 6, height: 100 }
  tree = flat_tree([25, 25, 50])
  layout = Layout(flat_tree([24, 26, 50]), card, plain).reuse(tree, narrow)
  expect layout.recut == [tree.root()] and layout.tiles == Layout(tree, narrow, plain).tiles
}

test "new bounds alone can have a group cut afresh" {
  tree = flat_tree([50, 25, 25])
  narrow = trio().reuse(tree, Rect { width: 6, height: 100 })
  expect narrow.recut == [tree.root()]
  expect drawn(tree, narrow)
    == [(1, rect(0, 0, 6, 50)), (2, rect(0, 50, 6, 25)), (3, rect(0, 75, 6, 25))]
}

test "what a fresh cut would gather too doesn't count" {
  specks = List.filled(500, 1)
  tree = flat_tree([200, 300] + specks)
  kept = Layout(flat_tree([300, 200] + specks), board, plain).reuse(tree, board)
  expect kept.recut.is_empty()
  expect drawn(tree, kept)
    == [(1, rect(0, 0, 30, 16)), (2, rect(0, 16, 30, 24)), (none, rect(30, 0, 30, 40))]
}

test "with an allowance of 100, the cuts are kept though they hide everything" {
  screen = Rect { width: 800, height: 600 }
  options = Options { ..plain, tiling: :strips, allowance: 100 }
  even = flat_tree(List.filled(1000, 100))
  kept = Layout(flat_tree([100] + List.filled(999, 0)), screen, options).reuse(even, screen)
  expect kept.recut.is_empty() and drawn(even, kept) == [(none, screen)]
}

// P's item is 10 and its leaves' are 1 to 3. Q's is 20 and its leaves' are 4 to 6.
fn two_groups(p: [Int], q: [Int]) -> Tree<Int> {
  var tree = Tree<Int>.new(0)
  for number, weights in [p, q] {
    group = tree.add_group(tree.root(), 10 * (number + 1))
    for at, weight in weights { _ = tree.add_leaf(group, 3 * number + at + 1, weight) }
  }

  tree
}

test "a group that's cut afresh leaves the one beside it alone" {
  bounds = Rect { width: 60, height: 20 }
  tree = two_groups([11, 50, 39], [20, 40, 40])
  layout = Layout(two_groups([50, 25, 25], [50, 25, 25]), bounds, plain).reuse(tree, bounds)
  expect layout.recut.map(group => tree.item(group)) == [10]
  expect drawn(tree, layout)[2..5] == recut_trio
  expect drawn(tree, layout)[5..]
    == [(4, rect(30, 0, 6, 20)), (5, rect(36, 0, 24, 10)), (6, rect(36, 10, 24, 10))]
}

test "a group that's out of sight is judged when it comes back, unless it was never divided" {
  bounds = Rect { width: 60, height: 20 }
  away = two_groups([11, 50, 39], [100_000, 0, 0])
  back = two_groups([11, 50, 39], [100, 0, 0])
  hidden = Layout(two_groups([50, 25, 25], [100, 0, 0]), bounds, plain).reuse(away, bounds)
  expect hidden.recut.is_empty()
  expect hidden.reuse(back, bounds).recut.map(group => back.item(group)) == [10]
  expect Layout(away, bounds, plain).reuse(back, bounds).recut.is_empty()
}

test "a group inside one that's cut afresh keeps its own rows" {
  tree = nested_trio(11, 39, 20, 30)
  layout = Layout(nested_trio(50, 25, 15, 10), card, plain).reuse(tree, card)
  expect layout.recut == [tree.root()]
  expect drawn(tree, layout) == recut_trio + [(4, rect(0, 0, 6, 20)), (5, rect(6, 0, 9, 20))]
}

test "after any changes, no group hides more than a fresh cut would, beyond the allowance" (
  seed: u64,
) {
  var rng = random.new(seed)
  options = Options { ..random_options(edit rng), allowance: random_allowance(edit rng) }
  steps = random_reuses(edit rng, options, any_bounds, 6, change_percent: 75)
  for Step { tree, layout, .. } in steps {
    for at, tile in layout.tiles {
      :group(group, frame) = tile.kind else continue
      fresh = Layout(alone(tree, tree.children(group)), frame.content, unframed(options))
      extra = gathered_weight(tiles_in(layout, at)) - gathered_weight(fresh.tiles)
      expect i128(extra) * 100 <= i128(tile.weight) * options.allowance
    }
  }
}

test "through random changes, just the groups that need it are cut afresh, and then they settle" (
  seed: u64,
) {
  var rng = random.new(seed)
  options = Options { ..random_options(edit rng), allowance: random_allowance(edit rng) }
  steps = random_reuses(edit rng, options, any_bounds, 6, change_percent: 75)
  var model = Model { opened: Opened { group: steps[0].tree.root() } }
  for Step { tree, bounds, layout } in steps {
    check_rules_but_cover(tree, bounds, options, layout)
    check_against_model(tree, options, layout, edit model)
    check_settled(tree, bounds, layout)
  }
}
