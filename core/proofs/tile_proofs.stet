// The terms in which claims describe a list of tiles. None of this runs.

part of tile

internal spec fn Tile.is_of(self, node: Node) -> Bool {
  @kind is :leaf(own) | :group(own, _) and own == node
}

internal spec fn Tile.nodes(self) -> [Node] {
  match @kind {
    :leaf(node) | :group(node, _) => [node]
    :remainder(nodes) => nodes
  }
}

internal spec fn Tile.is_top(self, top: Node, bounds: Rect) -> Bool {
  @kind is :leaf(node) | :group(node, _)
    and node == top
    and @rect == bounds
    and @parent is none
    and @depth == 0
}

// A group has the frame that its tile has room for, and only the first tile or a remainder can be
// a sliver.
internal spec fn Tile.is_sound(self, options: Options) -> Bool {
  (if @kind is :group(_, frame) {
    frame.fits(@rect, @depth, options) and frame.is_all_that_fits(@rect, @depth, options)
  })
    and (@parent is none
      or @kind is :remainder(_)
      or min(@rect.width, @rect.height) >= options.min_side)
}

// A tile is of its node's kind, holds nothing that's weightless, and says what it weighs.
internal spec fn Tile.is_from(self, hierarchy: Hierarchy) -> Bool {
  @weight > 0 and match @kind {
    :leaf(node) =>
      hierarchy.has(node) and hierarchy.is_leaf(node) and @weight == hierarchy.weight_of(node)
    :group(node, _) =>
      hierarchy.has(node) and not hierarchy.is_leaf(node) and @weight == hierarchy.weight_of(node)
    :remainder(nodes) => @weight == nodes.sum(node => hierarchy.weight_of(node))
      and every node in nodes { hierarchy.weight_of(node) > 0 }
  }
}

// That's so of every tile, except that the first tile of a choice weighs just what's chosen.
pub spec fn are_from(tiles: [Tile], hierarchy: Hierarchy, opened: Opened) -> Bool {
  every at, tile in tiles {
    if at == 0 and opened.choice is not none {
      tile.kind is :group(..) and 0 < tile.weight == opened.weight_of(hierarchy, opened.group)
    } else {
      tile.is_from(hierarchy)
    }
  }
}

pub spec fn is_in_a_group(tiles: [Tile], at: Int) -> Bool {
  tiles.get(at) is some(tile)
    and tile.parent is some(parent)
    and parent < at
    and tiles[parent].kind is :group(..)
}

pub spec fn go_deeper(tiles: [Tile]) -> Bool {
  every at, tile in tiles {
    every earlier in 0..at { tiles[earlier].depth <= tile.depth }
  }
}

// The tile is one level below the tile of its nodes' parent, and holds only what's open.
pub spec fn is_nested(tiles: [Tile], at: Int, hierarchy: Hierarchy, opened: Opened) -> Bool {
  tiles.get(at) is some(tile)
    and tile.parent is some(parent)
    and tiles.get(parent) is some(around)
    and around.kind is :group(group, _)
    and tile.depth == around.depth + 1
    and every node in tile.nodes() {
      hierarchy.is_child_of(node, group)
        and opened.children_of(hierarchy, group).has(node)
        and opened.holds(hierarchy, node)
        and Int(opened.group) < Int(node)
    }
}

// If this tile is a group, each pixel of its content area is in exactly one of the group's tiles,
// and no other pixel is in any.
pub spec fn is_covered(tiles: [Tile], at: Int) -> Bool {
  if tiles.get(at) is some(group) and group.kind is :group(_, frame) {
    every x: Int, y: Int {
      times_inside(tiles, at, x, y) == Int(frame.content.contains(x, y))
    }
  }
}

pub spec fn times_inside(tiles: [Tile], group: Int, x: Int, y: Int) -> Int {
  tiles.count(tile => tile.parent is some(parent) and parent == group and tile.rect.contains(x, y))
}

pub spec fn is_listed(tiles: [Tile], node: Node) -> Bool {
  any tile in tiles { tile.nodes().has(node) }
}

pub spec fn list_all(tiles: [Tile], children: [Node], hierarchy: Hierarchy) -> Bool {
  every child in children { hierarchy.weight_of(child) == 0 or is_listed(tiles, child) }
}

// If this tile is a group, each of its children that has weight has a tile or is gathered.
pub spec fn lists_its_children(
  tiles: [Tile],
  at: Int,
  hierarchy: Hierarchy,
  opened: Opened,
) -> Bool {
  if tiles.get(at) is some(tile) and tile.kind is :group(group, _) {
    list_all(tiles, opened.children_of(hierarchy, group), hierarchy)
  }
}

// Counts a leaf's own tiles, and the nodes in remainders that are it or have it inside them.
pub spec fn times_shown(tiles: [Tile], hierarchy: Hierarchy, leaf: Node) -> Int {
  tiles.sum(tile => match tile.kind {
    :leaf(node) => Int(node == leaf)
    :group(..) => 0
    :remainder(nodes) => nodes.count(node => hierarchy.is_within(leaf, node))
  })
}

// The same for tiles that haven't been divided yet, when a group still stands for all that's in it.
pub spec fn times_held(tiles: [Tile], hierarchy: Hierarchy, leaf: Node) -> Int {
  tiles.sum(tile => match tile.kind {
    :leaf(node) | :group(node, _) => Int(hierarchy.is_within(leaf, node))
    :remainder(nodes) => nodes.count(node => hierarchy.is_within(leaf, node))
  })
}

pub spec fn tiles_of(tiles: [Tile], group: Int) -> [Tile] {
  tiles.filter(tile => tile.parent is some(parent) and parent == group)
}

pub spec fn hidden_in(tiles: [Tile]) -> Int {
  tiles.filter(tile => tile.kind is :remainder(_)).sum(tile => tile.weight)
}

pub spec fn no_node_has_two(tiles: [Tile]) -> Bool {
  every at, tile in tiles {
    if tile.kind is :leaf(node) | :group(node, _) {
      every earlier in 0..at { not tiles[earlier].is_of(node) }
    }
  }
}

pub spec fn content_of(tiles: [Tile], group: Node) -> Rect? {
  at = try tiles.find_where(tile => tile.is_of(group))
  if tiles[at].kind is :group(_, frame) { frame.content } else { none }
}

// Returns the rectangle of a node's own tile, if it has one.
pub spec fn place_of(tiles: [Tile], node: Node) -> Rect? {
  claim (result is none) == every tile in tiles { not tile.is_of(node) }

  last = try tiles.last()
  if last.is_of(node) { last.rect } else { place_of(tiles[..tiles.size - 1], node) }
}

pub proof fn place_in_either(a: [Tile], b: [Tile], node: Node) {
  claim place_of(a + b, node) == (place_of(b, node) else place_of(a, node))
  decreases b.size

  if not b.is_empty() { place_in_either(a, b[..b.size - 1], node) }
}
