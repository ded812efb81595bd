// Random histories of a layout, which the drawn tests share.

import random
import treemap { Layout, Node, Opened, Options, Rect, Tree }
import ./checks { check_rules }
import ./samples {
  change_at_random, random_bounds, random_choice, random_group, random_options, random_tree,
}

// A layout, with what it was made from.
pub data Step { tree: Tree<Int>, bounds: Rect, layout: Layout }

// Returns a fresh layout of a random tree, and then `count` reuses of it in turn. The tree changes
// before `change_percent` of them, and the bounds before a third.
pub fn random_reuses(
  edit rng: random.Rng,
  options: Options,
  draw_bounds: fn(edit random.Rng) -> Rect,
  count: Int,
  change_percent: Int = 100,
) -> List<Step> {
  var tree = random_tree(edit rng), bounds = draw_bounds(edit rng)
  var layout = Layout(tree, bounds, options)
  var steps: List<Step> = [Step { tree, bounds, layout }]
  for step in 0..count {
    if rng.below(100) < change_percent { change_at_random(edit tree, edit rng, 100 + step) }
    if rng.below(3) == 0 { bounds = draw_bounds(edit rng) }
    layout = layout.reuse(tree, bounds)
    steps.push(Step { tree, bounds, layout })
  }

  steps
}

// Opens these children of a group, or the group itself if none are named. It also returns what
// should then be open.
pub fn open_part(
  layout: Layout,
  tree: Tree<Int>,
  group: Node,
  named: [Node],
  bounds: Rect,
  afresh: Bool,
) -> (Layout, Opened) {
  if named.is_empty() {
    return (layout.open_group(tree, group, bounds, afresh), Opened { group })
  }

  choice = tree.children(group).filter(child => named.has(child))
  (layout.open_children(tree, named, bounds, afresh), Opened { group, choice })
}

// Opens random groups in turn, or choices of their children, and checks the rules in each, both
// before and after a reuse.
pub fn check_random_openings(seed: u64, of_choices: Bool) {
  var rng = random.new(seed)
  var tree = random_tree(edit rng)
  options = random_options(edit rng)
  var layout = Layout(tree, random_bounds(edit rng), options)
  for step in 0..3 {
    group = random_group(tree, edit rng)
    named: List<Node> = if of_choices { random_choice(tree, group, edit rng) } else { [] }
    bounds = random_bounds(edit rng)
    (inside, opened) = open_part(layout, tree, group, named, bounds, afresh: rng.below(3) == 0)
    check_rules(tree, bounds, options, inside, opened)

    change_at_random(edit tree, edit rng, 100 + step)
    layout = inside.reuse(tree, bounds)
    check_rules(tree, bounds, options, layout, opened)
  }
}
