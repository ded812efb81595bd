// Opening some of a group's children.

import treemap { Layout, OpenError, Opened, Options, Rect, ShapeChanged, Tiling }
import ./checks { nodes_of }
import ./histories { check_random_openings }
import ./samples { all_nodes, board, card, drawn, flat_tree, nested_trio, plain, rect }

test "a remainder's children can be opened, and stay the same children when a sibling is added" {
  var tree = flat_tree([300, 200] + List.filled(500, 1))
  whole = Layout(tree, board, plain)
  remainder = whole.tiles[whole.tile_at(45, 20) else panic("the pixel is in the bounds")]
  expect remainder.kind is :remainder(_) and remainder.rect == rect(30, 0, 30, 40)

  screen = Rect { width: 200, height: 160 }
  layout = whole.open_children(tree, nodes_of(remainder), screen)
  expect nodes_of(layout.tiles[0]) == [tree.root()] and layout.tiles[0].weight == 500
  expect layout.tiles.size == 501 and layout.recut.is_empty()
  expect layout.tiles[1..].all(tile => tile.rect.width == 8 and tile.rect.height == 8)

  added = tree.add_leaf(tree.root(), 503, 1000)
  reused = layout.reuse(tree, screen)
  expect reused.tiles == layout.tiles and reused.tile_of(tree.root()) == 0
  expect reused.tile_of(added) is none and reused.tile_of(tree.children(tree.root())[0]) is none
}

test "a choice of all of a group's children doesn't take in a new one" {
  bar = Rect { width: 60, height: 20 }
  var tree = flat_tree([2, 1])
  both = Layout(tree, bar, plain).open_children(tree, tree.children(tree.root()), bar)
  _ = tree.add_leaf(tree.root(), 3, 3)
  reused = both.reuse(tree, bar)
  expect drawn(tree, reused) == [(1, rect(0, 0, 40, 20)), (2, rect(40, 0, 20, 20))]
  expect drawn(tree, reused.go_back(tree, bar))
    == [(1, rect(0, 0, 20, 20)), (2, rect(20, 0, 10, 20)), (3, rect(30, 0, 30, 20))]
}

test "a choice is in the tree's order, and leaves its group's own cuts alone" {
  bar = Rect { width: 40, height: 20 }
  tree = flat_tree([10, 20, 30, 60])
  [root, _, q, _, s] = all_nodes(tree) else panic("there are five nodes")
  whole = Layout(tree, bar, Options { ..plain, tiling: :strips })
  choice = whole.open_children(tree, [s, q, s], bar)
  expect choice.opened() == Opened { group: root, choice: [q, s] } and choice.tiles[0].weight == 80
  expect drawn(tree, choice) == [(2, rect(0, 0, 10, 20)), (4, rect(10, 0, 30, 20))]

  all_four = choice.open_group(tree, root, bar)
  expect all_four.recut.is_empty()
  expect drawn(tree, all_four) == [
    (1, rect(0, 0, 7, 10)),
    (2, rect(7, 0, 13, 10)),
    (3, rect(20, 0, 20, 10)),
    (4, rect(0, 10, 40, 10)),
  ]

  once = all_four.go_back(tree, bar)
  expect once.tiles == choice.tiles and once.opened() == choice.opened()
  expect once.go_back(tree, bar).tiles == all_four.tiles
}

test "a remainder that fills the picture opens to the same picture, but a part of it doesn't" {
  tree = flat_tree(List.filled(1000, 1))
  leaves = tree.children(tree.root())
  whole = Layout(tree, board, plain)
  expect whole.tiles.size == 2 and nodes_of(whole.tiles[1]) == leaves
  expect whole.open_children(tree, leaves, board).tiles == whole.tiles

  six = drawn(tree, whole.open_children(tree, leaves[..6], board))
  expect six == List.filled_by(6, at => (some(at + 1), rect(at / 2 * 20, at % 2 * 20, 20, 20)))
}

test "a choice keeps cuts of its own, is judged by its own weight, and is listed as its group" {
  tree = flat_tree([50, 25, 25, 9000])
  three = tree.children(tree.root())[..3]
  choice = Layout(tree, card, plain).open_children(tree, three, card)
  kept = flat_tree([10, 50, 40, 9000])
  expect choice.reuse(kept, card).recut.is_empty()
  expect drawn(kept, choice.reuse(kept, card))
    == [(2, rect(0, 0, 30, 10)), (3, rect(0, 10, 24, 10)), (none, rect(24, 10, 6, 10))]

  over = flat_tree([11, 50, 39, 9000])
  expect choice.reuse(over, card).recut == [tree.root()]
  expect choice.open_children(over, three, card).recut.is_empty()
}

test "a group's cuts outlast any choices of its children, unless one is opened afresh" {
  tree = flat_tree([2, 1, 1])
  leaves = tree.children(tree.root())
  whole = Layout(tree, board, plain)
  changed = flat_tree([1, 1, 4])
  afresh = each(false, true)
  layout = whole.open_children(tree, leaves[1..], board, afresh)
    .reuse(changed, card)
    .open_children(changed, leaves[..1], board)
    .open_group(changed, tree.root(), board)
  expected = if afresh { Layout(changed, board, plain) } else { whole.reuse(changed, board) }
  expect layout.tiles == expected.tiles
}

test "a choice has no tiles while it weighs nothing, whatever its group weighs" {
  tree = flat_tree([5, 0, 0])
  whole = Layout(tree, card, Options { ..plain, tiling: each(Tiling.all) })
  empty = whole.open_children(tree, tree.children(tree.root())[1..], card)
  expect empty.tiles.is_empty() and empty.go_back(tree, card).tiles == whole.tiles

  grown = flat_tree([5, 0, 1])
  expect drawn(grown, empty.reuse(grown, card)) == [(3, card)]
}

test "a choice has to be some children of one group, in a tree that a reuse would accept" {
  tree = nested_trio(50, 25, 15, 10)
  [root, a, _, _, d, e] = all_nodes(tree) else panic("there are six nodes")
  whole = Layout(tree, card, plain)
  expect whole.open_children(tree, [], card) fails OpenError.empty_choice
  expect whole.open_children(tree, [a, d], card) fails OpenError.not_siblings
  expect whole.open_children(tree, [root], card) fails OpenError.not_siblings
  expect whole.open_children(tree, [a, root], card) fails OpenError.not_siblings

  small = flat_tree([1])
  expect whole.open_children(small, [d, e], card) fails ShapeChanged {}
  expect Layout(small, card).open_children(small, [a, e], card) fails OpenError.not_siblings
}

test "the rules hold in any choice that's opened, and after it's reused" (seed: u64) {
  check_random_openings(seed, of_choices: true)
}
