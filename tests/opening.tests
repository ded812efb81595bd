// Opening a group, keeping it open, and going back.

import treemap { Layout, NoWayBack, Node, OpenError, Opened, Rect, ShapeChanged, Tree }
import ./histories { check_random_openings }
import ./samples { all_nodes, card, drawn, nested_trio, plain, rect }

const tall = Rect { width: 20, height: 40 }
const narrow = Rect { width: 6, height: 100 }

// A is on the left, and B is above C on the right. In B, D is to the left of E.
fn laid_out_trio() -> (Tree<Int>, Layout, Node) {
  tree = nested_trio(50, 25, 15, 10)
  (tree, Layout(tree, card, plain), all_nodes(tree)[2])
}

test "an opened group fills the bounds, and keeps its cuts" {
  (tree, whole, b) = laid_out_trio()
  layout = whole.open_group(tree, b, tall)
  first = layout.tiles[0]
  expect first.kind is :group(group, _) and group == b
  expect first.rect == tall and first.weight == 25 and first.parent is none
  expect layout.tiles.map(tile => tile.depth) == [0, 1, 1] and layout.recut.is_empty()
  expect drawn(tree, layout) == [(4, rect(0, 0, 12, 40)), (5, rect(12, 0, 8, 40))]
  expect layout.opened() == Opened { group: b } and whole.opened() == Opened { group: tree.root() }
}

test "a group that's opened afresh forgets its cuts, and isn't listed" {
  (tree, whole, b) = laid_out_trio()
  layout = whole.open_group(tree, b, tall, afresh: true)
  expect drawn(tree, layout) == [(4, rect(0, 0, 20, 24)), (5, rect(0, 24, 20, 16))]
  expect layout.recut.is_empty()
  expect whole.open_group(tree, b, narrow, afresh: true).recut.is_empty()
}

test "an opened group is judged in its new area, and stays open with its new cuts" {
  (tree, whole, b) = laid_out_trio()
  layout = whole.open_group(tree, b, narrow)
  expect layout.recut == [b]
  expect drawn(tree, layout) == [(4, rect(0, 0, 6, 60)), (5, rect(0, 60, 6, 40))]

  changed = nested_trio(11, 39, 20, 30)
  reused = layout.reuse(changed, narrow)
  expect reused.opened() == Opened { group: b } and reused.recut.is_empty()
  expect drawn(changed, reused) == [(4, rect(0, 0, 6, 40)), (5, rect(0, 40, 6, 60))]
}

test "an open group has no tiles while it weighs nothing, and comes back as it was" {
  (tree, whole, b) = laid_out_trio()
  first = whole.open_group(tree, b, tall)
  weightless = nested_trio(50, 25, 0, 0)
  empty = first.reuse(weightless, tall)
  expect empty.tiles.is_empty() and empty.reuse(tree, tall).tiles == first.tiles
  expect empty.open_group(weightless, tree.root(), card).tiles.size == 3
  expect empty.go_back(tree, card).tiles == whole.tiles
}

test "a group that was added since the layout was made can be opened" {
  (tree, whole, b) = laid_out_trio()
  var grown = copy tree
  group = grown.add_group(b, 6)
  _ = grown.add_leaf(group, 7, 1)
  expect drawn(grown, whole.open_group(grown, group, card)) == [(7, card)]
  expect whole.open_group(tree, group, card) fails OpenError.not_a_group
}

test "an open group with no children may be a leaf in the next tree, as a root may" {
  var tree = Tree<Int>.new(0)
  group = tree.add_group(tree.root(), 1)
  var next = Tree<Int>.new(0)
  leaf = next.add_leaf(next.root(), 1, 7)
  layout = Layout(tree, card).open_group(tree, group, card).reuse(next, card)
  expect layout.tiles.map(tile => (tile.kind, tile.rect)) == [(:leaf(leaf), card)]
}

test "a leaf can't be opened as a group, and nor can a tree that lacks a node" {
  (tree, whole, b) = laid_out_trio()
  afresh = each(false, true)
  expect whole.open_group(tree, all_nodes(tree)[1], card, afresh) fails OpenError.not_a_group

  var lacking = Tree<Int>.new(0)
  _ = lacking.add_leaf(lacking.root(), 1, 50)
  _ = lacking.add_group(lacking.root(), 2)
  _ = lacking.add_leaf(lacking.root(), 3, 25)
  _ = lacking.add_leaf(b, 4, 15)
  expect whole.open_group(lacking, b, card, afresh) fails ShapeChanged {}
}

test "the rules hold in any group that's opened, and after it's reused" (seed: u64) {
  check_random_openings(seed, of_choices: false)
}

test "going back forgets the cuts that were made in between" {
  (tree, whole, b) = laid_out_trio()
  layout = whole.open_group(tree, b, each(tall, narrow), afresh: each(false, true))
  back = layout.go_back(tree, card)
  expect back.tiles == whole.tiles and back.recut.is_empty() and back.opened() == whole.opened()
  expect layout.can_go_back() and not back.can_go_back() and not whole.can_go_back()
  expect each(whole, back).go_back(tree, card) fails NoWayBack {}
}

test "going back with new weights judges the earlier layout's cuts" {
  (tree, whole, b) = laid_out_trio()
  changed = nested_trio(11, 39, 20, 30)
  back = whole.open_group(tree, b, narrow).reuse(changed, narrow).go_back(changed, card)
  expect back.recut == [tree.root()]
  expect drawn(changed, back) == [
    (2, rect(0, 0, 15, 20)),
    (3, rect(15, 0, 15, 16)),
    (1, rect(15, 16, 15, 4)),
    (4, rect(0, 0, 6, 20)),
    (5, rect(6, 0, 9, 20)),
  ]
}

test "going back refuses just the trees that the earlier layout would" {
  (tree, whole, b) = laid_out_trio()
  var grown = copy tree
  _ = grown.add_leaf(b, 6, 5)
  layout = whole.open_group(grown, b, tall)
  expect layout.reuse(tree, tall) fails ShapeChanged {}
  expect layout.go_back(tree, card).tiles == whole.tiles
  expect layout.go_back(Tree<Int>.new(0), card) fails ShapeChanged {}
}

test "each opening is a step to go back from, even of what's already open" {
  (tree, whole, b) = laid_out_trio()
  first = whole.open_group(tree, b, tall)
  back = first.open_group(tree, b, tall, afresh: true).go_back(tree, tall)
  expect back.tiles == first.tiles and back.go_back(tree, card).tiles == whole.tiles
}
