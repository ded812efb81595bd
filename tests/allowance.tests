// Reused cuts may hide only so much more of a group than a fresh cut would.

import random
import treemap { Layout, Node, Options, Rect, Tile, Tree }
import ./checks { tiles_in, weight_of }
import ./samples {
  change_at_random, flat_tree, random_bounds, random_large_bounds, random_options, random_tree,
}

fn gathered_weight(tiles: [Tile]) -> Int {
  tiles.filter(tile => tile.kind is :remainder(_)).sum(tile => tile.weight)
}

// Returns a tree with a leaf for each of a group's children, so that it can be laid out by itself.
fn alone(tree: Tree<Int>, group: Node) -> Tree<Int> {
  flat_tree(tree.children(group).map(child => weight_of(tree, child)))
}

fn unframed(options: Options) -> Options { Options { ..options, header_height: 0, padding: 0 } }

fn any_bounds(edit rng: random.Rng) -> Rect {
  if rng.below(4) == 0 { random_large_bounds(edit rng) } else { random_bounds(edit rng) }
}

test "after any changes, no group hides much more than it would in a fresh layout of its area" (
  seed: u64,
) {
  var rng = random.new(seed)
  var tree = random_tree(edit rng), area = any_bounds(edit rng)
  options = random_options(edit rng)
  var layout = Layout(tree, area, options)
  for step in 0..6 {
    if rng.below(4) > 0 { change_at_random(edit tree, edit rng, 100 + step) }
    if rng.below(3) == 0 { area = any_bounds(edit rng) }
    layout = layout.reuse(tree, area)
    for at, tile in layout.tiles {
      :group(group, frame) = tile.kind else continue
      fresh = Layout(alone(tree, group), frame.content, unframed(options))
      extra = gathered_weight(tiles_in(layout, at)) - gathered_weight(fresh.tiles)
      expect i128(extra) * 100 <= i128(tile.weight) * 10
    }
  }
}
