// Checks a layout against the rules in NOTES.md, in the slowest and plainest way. It uses nothing
// of the package but what a caller can read.

import treemap { Frame, Layout, Node, Opened, Options, Rect, Tile, Tree }
import ./samples { all_nodes }
import ./shares { check_shares }

// The layout should show the whole tree, unless `opened` is given.
pub fn check_rules(
  tree: Tree<Int>,
  bounds: Rect,
  options: Options,
  layout: Layout,
  opened: Opened? = none,
) {
  check_rules_but_cover(tree, bounds, options, layout, opened)
  for at, tile in layout.tiles {
    if tile.kind is :group(_, frame) { check_cover(frame.content, tiles_in(layout, at)) }
  }
}

// This visits no pixels, so it suits bounds of any size.
pub fn check_rules_but_cover(
  tree: Tree<Int>,
  bounds: Rect,
  options: Options,
  layout: Layout,
  opened: Opened? = none,
) {
  expect layout.opened() == (opened else Opened { group: tree.root() })
  check_nesting(tree, bounds, layout)
  check_each_leaf_is_shown_once(tree, layout)
  check_each_node_is_found(tree, layout)
  check_sizes(bounds, options, layout)
  for at, tile in layout.tiles {
    if tile.kind is :group(_, frame) {
      inside = tiles_in(layout, at)
      gathered = inside.filter(each => each.kind is :remainder(_)).flat_map(each => nodes_of(each))
      gathered_weights = gathered.map(node => weight_of(tree, node))
      check_frame(tile.rect, tile.depth, frame, options)
      check_shares(frame.content, inside, gathered_weights, options.min_side)
      if options.tiling is :strips { check_reading_order(tree, inside) }
    }
  }
}

// If nothing has changed, a reuse moves no tile and lists no group.
pub fn check_settled(tree: Tree<Int>, bounds: Rect, layout: Layout) {
  again = layout.reuse(tree, bounds)
  expect again.tiles == layout.tiles and again.recut.is_empty()
}

pub fn tiles_in(layout: Layout, group: Int) -> List<Tile> {
  layout.tiles.filter(tile => tile.parent == group)
}

pub fn nodes_of(tile: Tile) -> List<Node> {
  match tile.kind {
    :leaf(node) | :group(node, _) => [node]
    :remainder(nodes) => nodes
  }
}

pub fn open_nodes(opened: Opened) -> List<Node> { opened.choice else [opened.group] }

pub fn weight_of(tree: Tree<Int>, node: Node) -> Int {
  tree.weight(node) else tree.children(node).sum(child => weight_of(tree, child))
}

// The tiles nest as the tree does, and each says what it weighs.
fn check_nesting(tree: Tree<Int>, bounds: Rect, layout: Layout) {
  for at, tile in layout.tiles {
    nodes = nodes_of(tile)
    expect not nodes.is_empty() and nodes.all(node => weight_of(tree, node) > 0)
    weighed = if at == 0 { open_nodes(layout.opened()) } else { nodes }
    expect tile.weight > 0 and tile.weight == weighed.sum(node => weight_of(tree, node))
    if tile.kind is :leaf(node) { expect tree.is_leaf(node) }
    if tile.kind is :group(node, _) { expect not tree.is_leaf(node) }

    if tile.parent is some(parent) {
      around = layout.tiles[parent]
      expect parent < at and tile.depth == around.depth + 1
      expect around.kind is :group(group, _) and nodes.all(node => tree.parent(node) == group)
    } else {
      expect at == 0
        and tile.depth == 0
        and tile.rect == bounds
        and nodes == [layout.opened().group]
    }
  }
}

fn check_each_leaf_is_shown_once(tree: Tree<Int>, layout: Layout) {
  ends = layout.tiles.filter(tile => tile.kind is not :group(..))
  shown = ends.flat_map(tile => nodes_of(tile)).flat_map(node => tree.leaves(node))

  // A group that's gathered whole may have leaves of weight 0 in it too.
  open_leaves = open_nodes(layout.opened()).flat_map(node => tree.leaves(node))
  for leaf in open_leaves {
    if tree.weight(leaf) != 0 { expect shown.count(other => other == leaf) == 1 }
  }

  expect shown.all(leaf => open_leaves.has(leaf))
}

// Every node of the open part that has weight is found, and no other is.
fn check_each_node_is_found(tree: Tree<Int>, layout: Layout) {
  opened = layout.opened()
  for node in all_nodes(tree) {
    var around: List<Node> = [node]
    while tree.parent(around[around.size - 1]) is some(parent) { around.push(parent) }

    if node == opened.group {
      expect layout.tile_of(node) == if layout.tiles.is_empty() { none } else { some(0) }
    } else if weight_of(tree, node) > 0 and open_nodes(opened).any(open => around.has(open)) {
      expect layout.tile_of(node) is some(at) and match layout.tiles[at].kind {
        :leaf(own) | :group(own, _) => own == node
        :remainder(nodes) => nodes.any(gathered => around.has(gathered))
      }
    } else {
      expect layout.tile_of(node) is none
    }
  }
}

fn check_sizes(bounds: Rect, options: Options, layout: Layout) {
  for tile in layout.tiles {
    shorter_side = min(tile.rect.width, tile.rect.height)
    if tile.kind is :remainder(_) {
      expect shorter_side >= 1 or bounds.width == 0 or bounds.height == 0
    } else {
      expect shorter_side >= options.min_side or tile.parent is none
    }
  }
}

// Only the header and the padding are kept from the children, and never all of their room.
fn check_frame(tile: Rect, depth: Int, frame: Frame, options: Options) {
  listed = options.header_heights_by_depth.get(depth)
  height = listed else options.header_height
  band = frame.header?.height else 0
  margin = frame.content.x - tile.x
  expect margin == 0 or margin == options.padding
  expect frame.content == Rect {
    x: tile.x + margin,
    y: tile.y + band + margin,
    width: tile.width - 2 * margin,
    height: tile.height - band - 2 * margin,
  }

  if frame.header is some(header) { expect header == Rect { ..tile, height } }

  if frame.content != tile {
    expect min(frame.content.width, frame.content.height) >= options.min_side
  }

  // Nothing is left out that there's room for.
  if margin != options.padding {
    expect min(tile.width, tile.height) - 2 * options.padding < options.min_side
  }

  height_below = frame.content.height + band - height
  has_room = frame.content.width >= options.min_side
    and height_below >= options.min_side
    and height_below >= height
  is_wanted = height > 0 and (listed is not none or tile.width >= options.header_min_width)
  expect (frame.header is not none) == (is_wanted and has_room)
}

// Paints every tile, and expects each pixel to be painted once.
fn check_cover(content: Rect, tiles: [Tile]) {
  var coats = List.filled(content.width * content.height, 0)
  for tile in tiles {
    left = tile.rect.x - content.x
    top = tile.rect.y - content.y
    expect 0 <= left <= content.width - tile.rect.width
    expect 0 <= top <= content.height - tile.rect.height
    for y in top..top + tile.rect.height {
      for x in left..left + tile.rect.width { coats[y * content.width + x] += 1 }
    }
  }

  expect coats.all(count => count == 1)
  expect tiles.count(tile => tile.kind is :remainder(_)) <= 1
}

// A later child is further along the same strip or in a lower one, and the remainder is last.
fn check_reading_order(tree: Tree<Int>, tiles: [Tile]) {
  for at in 1..tiles.size {
    earlier = tiles[at - 1].rect
    later = tiles[at].rect
    is_beside = later.x == earlier.x + earlier.width
      and later.y == earlier.y
      and later.height == earlier.height
    is_below = later.x == tiles[0].rect.x and later.y == earlier.y + earlier.height
    expect is_beside or is_below
    expect tiles[at - 1].kind is not :remainder(_)
  }

  own_tiles = tiles.filter(tile => tile.kind is not :remainder(_))
  expect own_tiles.map(tile => tree.item(nodes_of(tile)[0])).is_sorted()
}
