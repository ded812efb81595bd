// The terms and lemmas that claims about finding use. None of this runs.

part of finding

// Each tile is inside its run's extent.
pub spec fn are_extents_of(extents: [Extent], tiles: [Tile]) -> Bool {
  extents.size == (tiles.size + run_size - 1) / run_size
    and every at, tile in tiles { extents[at / run_size].encloses(tile.rect) }
}

spec fn Extent.encloses(self, rect: Rect) -> Bool {
  @left <= rect.x
    and rect.x + rect.width <= @right
    and @top <= rect.y
    and rect.y + rect.height <= @bottom
}

// A node has a home exactly when it's shown. That's its own tile, or a remainder that holds it.
pub spec fn is_home(
  home: Size?,
  node: Node,
  tiles: [Tile],
  hierarchy: Hierarchy,
  opened: Opened,
) -> Bool {
  at = home else return not is_shown(node, hierarchy, opened)
  is_shown(node, hierarchy, opened) and tiles.get(at) is some(tile) and match tile.kind {
    :leaf(own) | :group(own, _) => own == node
    :remainder(nodes) => any gathered in nodes { hierarchy.is_within(node, gathered) }
  }
}

// The node exists, is in the open part or is its group, and has weight there.
spec fn is_shown(node: Node, hierarchy: Hierarchy, opened: Opened) -> Bool {
  hierarchy.has(node)
    and (node == opened.group or opened.holds(hierarchy, node))
    and opened.weight_of(hierarchy, node) > 0
}

pub spec fn are_homes(homes: [Size?], tiles: [Tile], hierarchy: Hierarchy, opened: Opened) -> Bool {
  every node: Node {
    is_home(homes.get(Int(node)) else none, node, tiles, hierarchy, opened)
  }
}

spec fn are_right_so_far(
  homes: [Size?],
  tiles: [Tile],
  hierarchy: Hierarchy,
  opened: Opened,
) -> Bool {
  every node: Node {
    if homes.get(Int(node)) is some(some(at)) { is_home(at, node, tiles, hierarchy, opened) }
  }
}

spec fn have_homes(nodes: [Node], homes: [Size?]) -> Bool {
  every node in nodes { homes.get(Int(node)) is some(some(_)) }
}

spec fn are_tiles_of(tiles: [Tile], hierarchy: Hierarchy, opened: Opened) -> Bool {
  opened.is_in(hierarchy)
    and are_from(tiles, hierarchy, opened)
    and (if tiles.first() is some(first) {
      first.is_of(opened.group)
    } else {
      opened.weight_of(hierarchy, opened.group) == 0
    })
    and (every at in 1..tiles.size { is_nested(tiles, at, hierarchy, opened) })
    and every at in 0..tiles.size { lists_its_children(tiles, at, hierarchy, opened) }
}

proof fn list_only_what_is_shown(tiles: [Tile], hierarchy: Hierarchy, opened: Opened) {
  require are_tiles_of(tiles, hierarchy, opened)
  claim every tile in tiles {
    every node in tile.nodes() { is_shown(node, hierarchy, opened) }
  }
}

// A node that no tile lists is shown exactly when it has weight and its parent is in a remainder.
proof fn inherits(
  homes: [Size?],
  number: Int,
  tiles: [Tile],
  hierarchy: Hierarchy,
  opened: Opened,
) {
  require are_tiles_of(tiles, hierarchy, opened)
    and are_right_so_far(homes, tiles, hierarchy, opened)
  require 0 <= number < homes.size and every tile in tiles { have_homes(tile.nodes(), homes) }
  require every node: Node {
    if Int(node) < number and is_shown(node, hierarchy, opened) { homes[Int(node)] is not none }
  }

  claim every node: Node {
    if Int(node) == number and homes[number] is none {
      if hierarchy.weight_of(node) > 0
          and hierarchy.parent(node) is some(group)
          and homes.get(Int(group)) is some(some(at))
          and tiles.get(at) is some(tile)
          and tile.kind is :remainder(_) {
        is_home(at, node, tiles, hierarchy, opened)
      } else {
        not is_shown(node, hierarchy, opened)
      }
    }
  } by {
    if Int(node) == number and homes[number] is none {
      prove not is_listed(tiles, node)
      if is_shown(node, hierarchy, opened) {
        prove node != opened.group
        if hierarchy.parent(node) is some(group) {
          is_shown_in_its_group(node, group, hierarchy, opened)
          if homes[Int(group)] is some(at) { prove tiles[at].kind is :remainder(_) }
        }
      }

      if hierarchy.parent(node) is some(group) and homes.get(Int(group)) is some(some(at)) {
        if tiles[at].kind is :remainder(_) {
          prove Int(opened.group) < Int(group) and opened.holds(hierarchy, node)
        }
      }
    }
  }
}

proof fn is_shown_in_its_group(node: Node, group: Node, hierarchy: Hierarchy, opened: Opened) {
  require opened.is_in(hierarchy) and is_shown(node, hierarchy, opened) and node != opened.group
  require hierarchy.is_child_of(node, group)
  claim opened.children_of(hierarchy, group).has(node)
  claim is_shown(group, hierarchy, opened)

  weighs_its_parts(hierarchy, group)
}
