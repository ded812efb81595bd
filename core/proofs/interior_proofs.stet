// The terms in which claims describe the tiles inside one group. None of this runs.

part of interior

pub spec fn Interior.can_be_divided(self) -> Bool {
  @hierarchy.weighs(@weights) and can_share(@children, @hierarchy)
}

pub spec fn Interior.weight(self) -> Int { @children.sum(child => @hierarchy.weight_of(child)) }

pub spec fn Interior.has_its_room_used(self, tiles: [Tile]) -> Bool {
  use_their_room(tiles, @content, @children, @hierarchy, @options)
}

// An area can be divided among these nodes.
pub spec fn can_share(children: [Node], hierarchy: Hierarchy) -> Bool {
  children.size <= Size.max_items()
    and are_distinct(children)
    and (every child in children { hierarchy.has(child) })
    and any child in children { hierarchy.weight_of(child) > 0 }
}

spec fn are_distinct(nodes: [Node]) -> Bool {
  every at in 0..nodes.size {
    every earlier in 0..at { nodes[earlier] != nodes[at] }
  }
}

// These tiles cover one group's content area, and stand for its children.
pub spec fn share_out(tiles: [Tile], interior: Interior, children: [Node]) -> Bool {
  Interior { content, parent, depth, hierarchy, options, .. } = interior
  (every tile in tiles {
    tile.parent == parent
      and tile.depth == depth
      and tile.is_sound(options)
      and tile.is_from(hierarchy)
  })
    and (every tile in tiles {
      every node in tile.nodes() { children.has(node) }
    })
    and no_node_has_two(tiles)
    and list_all(tiles, children, hierarchy)
    and (content.is_empty() or every tile in tiles { not tile.rect.is_empty() })
    and (every x: Int, y: Int {
      tiles.count(tile => tile.rect.contains(x, y)) == Int(content.contains(x, y))
    })
    and every leaf: Node {
      if hierarchy.has_weight(leaf) {
        times_held(tiles, hierarchy, leaf)
          == children.count(child => hierarchy.is_within(leaf, child))
      }
    }
}

// The tiles of these children are what comes of cutting the rows fairly, by their weights. They
// keep in proportion to the whole, and only slivers are left without one.
pub spec fn follow_rows(
  tiles: [Tile],
  content: Rect,
  order: [Node],
  rows: [Row],
  hierarchy: Hierarchy,
  options: Options,
) -> Bool {
  weights = order.map(child => hierarchy.weight_of(child))
  places = order.map(child => place_of(tiles, child))
  are_fair(content, weights, rows, places)
    and keep_in_proportion(content, weights, rows, places[..rows.sum(row => row.size)])
    and hide_only_slivers(content, weights, rows, places, options.tiling, options.min_side)
}
