// Random walks through a changing tree, by opening, reusing and going back.

import random
import treemap { Layout, Node, Opened, Options, Rect, Tree }
import ./checks { check_rules_but_cover, check_settled, nodes_of }
import ./histories { open_part }
import ./model { Model, check_against_model }
import ./samples {
  any_bounds, change_at_random, random_allowance, random_choice, random_group, random_options,
  random_tree,
}

// A layout, with what it was made from.
type Stop { layout: Layout, model: Model, tree: Tree<Int>, bounds: Rect }

// Opens a group or a choice of its children. Half of the time it's the one that's open, so that a
// group's cuts and a choice's often meet.
fn open_at_random(
  layout: Layout,
  tree: Tree<Int>,
  bounds: Rect,
  afresh: Bool,
  edit rng: random.Rng,
) -> (Layout, Opened) {
  group = if rng.below(2) == 0 { layout.opened().group } else { random_group(tree, edit rng) }
  named = random_choice(tree, group, edit rng)
  is_whole = named.is_empty() or rng.below(2) == 0
  open_part(layout, tree, group, if is_whole { [] } else { named }, bounds, afresh)
}

fn check_same(a: Layout, b: Layout) {
  expect a.tiles == b.tiles and a.recut == b.recut
  expect a.opened() == b.opened() and a.can_go_back() == b.can_go_back()
}

test "on any walk, the rules hold, the model agrees, and the way back shows what it did before" (
  seed: u64,
) {
  var rng = random.new(seed)
  var tree = random_tree(edit rng), bounds = any_bounds(edit rng)
  options = Options { ..random_options(edit rng), allowance: random_allowance(edit rng) }
  var layout = Layout(tree, bounds, options), stops = List<Stop>()
  var model = Model { opened: Opened { group: tree.root() } }
  check_against_model(tree, options, layout, edit model)
  for step in 0..12 {
    here = Stop { layout, model, tree, bounds }
    if rng.below(2) == 0 { change_at_random(edit tree, edit rng, 100 + step) }
    if rng.below(2) == 0 { bounds = any_bounds(edit rng) }

    action = rng.below(4)
    if action < 2 {
      afresh = rng.below(4) == 0
      (inside, opened) = open_at_random(layout, tree, bounds, afresh, edit rng)
      stops.push(here)
      layout = inside
      model = model.open(opened, afresh)
    } else if action == 2 and stops.pop() is some(stop) {
      layout = layout.go_back(tree, bounds)
      model = stop.model
      check_same(layout, stop.layout.reuse(tree, bounds))
    } else {
      layout = layout.reuse(tree, bounds)
    }

    check_rules_but_cover(tree, bounds, options, layout, model.opened)
    check_against_model(tree, options, layout, edit model)
    expect layout.can_go_back() == not stops.is_empty()
    check_settled(tree, bounds, layout)
  }

  while stops.pop() is some(stop) {
    layout = layout.go_back(stop.tree, stop.bounds)
    expect layout.tiles == stop.layout.tiles and layout.recut.is_empty()
  }

  expect not layout.can_go_back()
}

// Copies just the open part, as a caller had to before there was opening.
fn copy_of_part(tree: Tree<Int>, opened: Opened) -> Tree<Int> {
  var part_tree = Tree<Int>.new(tree.item(opened.group))
  children: List<Node> = opened.choice else tree.children(opened.group)
  var waiting = children.reversed().map(child => (part_tree.root(), child))
  while waiting.pop() is some((parent, node)) {
    if tree.weight(node) is some(weight) {
      _ = part_tree.add_leaf(parent, tree.item(node), weight)
    } else {
      group = part_tree.add_group(parent, tree.item(node))
      for _, child in reverse tree.children(node) { waiting.push((group, child)) }
    }
  }

  part_tree
}

fn described(tree: Tree<Int>, layout: Layout) -> List<(List<Int>, Rect, Int, Size?, Int)> {
  layout.tiles.map(
    tile => (
      nodes_of(tile).map(node => tree.item(node)),
      tile.rect,
      tile.weight,
      tile.parent,
      tile.depth,
    )
  )
}

test "opening afresh gives the tiles of a fresh layout of that part alone" (seed: u64) {
  var rng = random.new(seed)
  var tree = random_tree(edit rng)
  options = random_options(edit rng)
  var layout = Layout(tree, any_bounds(edit rng), options)
  for step in 0..4 {
    change_at_random(edit tree, edit rng, 100 + step)
    bounds = any_bounds(edit rng)
    (inside, opened) = open_at_random(layout, tree, bounds, true, edit rng)
    alone = copy_of_part(tree, opened)
    expect described(tree, inside) == described(alone, Layout(alone, bounds, options))
    expect inside.recut.is_empty()
    layout = inside
  }
}
