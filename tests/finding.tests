// Finding a tile by a pixel or a node. checks.tests also looks for every node of what it checks.

import random
import treemap { Layout, Options, Rect, Tiling, Tree }
import ./samples {
  all_nodes, drawn, flat_tree, folders, random_bounds, random_group, random_options, random_tree,
  rect,
}

const window = Rect { width: 100, height: 66 }

// The group C is gathered. It has one more leaf here, H, whose item is 8 and which weighs nothing.
fn laid_out_folders() -> (Tree<Int>, Layout) {
  var tree = folders()
  _ = tree.add_leaf(all_nodes(tree)[3], 8, 0)
  (tree, Layout(tree, window, Options { min_side: 12 }))
}

test "a pixel finds the deepest tile that holds it, and a header belongs to its group" {
  (tree, layout) = laid_out_folders()
  (x, y, item) = each((0, 0, 0), (49, 16, 1), (50, 31, 2), (50, 32, 4), (74, 65, 5))
  expect layout.tile_at(x, y) is some(at)
    and layout.tiles[at].kind is :leaf(node) | :group(node, _)
    and tree.item(node) == item
}

test "a pixel finds a remainder, and nothing outside the bounds" {
  (tree, layout) = laid_out_folders()
  expect layout.tile_at(90, 16) is some(at)
    and layout.tiles[at].kind == :remainder([all_nodes(tree)[3]])

  (x, y) = each((100, 0), (0, 66), (-1, 0), (Int.max_value(), Int.min_value()))
  expect layout.tile_at(x, y) is none
}

test "no pixel finds a tile if there are none, or they have no pixels" {
  expect Layout(flat_tree([0]), window).tile_at(0, 0) is none
  expect Layout(flat_tree([1]), Rect { width: 0, height: 9 }).tile_at(0, 0) is none
}

test "a node finds the remainder that holds it, until that's opened" {
  (tree, whole) = laid_out_folders()
  [root, a, _, c, _, _, f, _, h] = all_nodes(tree) else panic("there are nine nodes")
  expect whole.tile_of(c) == whole.tile_at(90, 16) and whole.tile_of(f) == whole.tile_at(90, 16)
  expect whole.tile_of(h) is none and whole.tile_of(a) == whole.tile_at(49, 16)

  layout = whole.open_group(tree, c, window)
  expect layout.tiles[0].kind is :group(_, frame) and frame.header == rect(0, 0, 100, 16)
  expect drawn(tree, layout) == [(6, rect(0, 16, 60, 50)), (7, rect(60, 16, 40, 50))]
  expect layout.recut.is_empty() and layout.tile_of(f) == 1
  expect layout.tile_of(a) is none and layout.tile_of(root) is none
}

test "a node is found as the tree was when the layout was made" {
  (original, layout) = laid_out_folders()
  [_, _, _, c, _, _, f, _, h] = all_nodes(original) else panic("there are nine nodes")
  var tree = copy original
  tree.set_weight(f, 0)
  tree.set_weight(h, 30)
  added = tree.add_leaf(c, 9, 30)
  expect layout.tile_of(f) is not none and layout.tile_of(each(h, added)) is none

  reused = layout.reuse(tree, window)
  expect reused.tile_of(f) is none and reused.tile_of(h) is not none
  expect reused.tile_of(added) == reused.tile_of(h)
}

// Draws the tiles in order, with a margin of one pixel around the bounds.
fn check_every_pixel(layout: Layout, bounds: Rect) {
  var picture = List.filled(bounds.height + 2, List<Size?>.filled(bounds.width + 2, none))
  for at, tile in layout.tiles {
    for y in tile.rect.y..tile.rect.y + tile.rect.height {
      for x in tile.rect.x..tile.rect.x + tile.rect.width {
        edit pixel = picture[y - bounds.y + 1][x - bounds.x + 1]
        if pixel is some(under) { expect layout.tiles[under].depth < tile.depth }
        pixel = at
      }
    }
  }

  for y, line in picture {
    for x, last in line {
      expect layout.tile_at(bounds.x + x - 1, bounds.y + y - 1) == last
    }
  }
}

test "each pixel finds the last tile drawn over it, which is the deepest" (seed: u64) {
  var rng = random.new(seed)
  tree = random_tree(edit rng)
  bounds = random_bounds(edit rng)
  whole = Layout(tree, bounds, random_options(edit rng))
  check_every_pixel(whole, bounds)
  check_every_pixel(whole.open_group(tree, random_group(tree, edit rng), bounds), bounds)
}

test "that's so among thousands of tiles too" {
  ids = List.filled_by(3000, id => id)
  fanout = each(7, 3000)
  tree = Tree.of(
    0,
    id => ids[min(id * fanout + 1, ids.size)..min((id + 1) * fanout + 1, ids.size)],
    id => 1 + id % 5,
    id => id,
  )
  bounds = Rect { x: -70, y: -50, width: 200, height: 150 }
  options = Options { tiling: each(Tiling.all), min_side: 1, header_height: 2 }
  layout = Layout(tree, bounds, options)
  expect layout.tiles.size > 2000
  check_every_pixel(layout, bounds)
}
