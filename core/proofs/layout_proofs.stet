// The terms and lemmas that layout.stet's claims use. None of this runs.

part of layout

// The tiles nest as the tree does and follow the cuts, every tile has a pixel unless the bounds
// have none, and a leaf that has weight is shown once if it's in the open part, or else not at all.
spec fn Layout.shows(self, hierarchy: Hierarchy, bounds: Rect) -> Bool {
  (if @tiles.first() is some(first) { first.is_top(@view.opened.group, bounds) })
    and @view.opened.is_in(hierarchy)
    and are_from(@tiles, hierarchy, @view.opened)
    and no_node_has_two(@tiles)
    and are_homes(@homes, @tiles, hierarchy, @view.opened)
    and hierarchy.has_parents(@view.parents)
    and (every at in 0..@tiles.size {
      follows_its_cuts(@tiles, at, @view.cuts, hierarchy, @view.opened, @options)
    })
    and (every at in 1..@tiles.size { is_nested(@tiles, at, hierarchy, @view.opened) })
    and (bounds.is_empty() or every tile in @tiles { not tile.rect.is_empty() })
    and every leaf: Node {
      if hierarchy.has_weight(leaf) {
        times_shown(@tiles, hierarchy, leaf) == Int(@view.opened.holds(hierarchy, leaf))
      }
    }
}

proof fn root_holds_all(hierarchy: Hierarchy, root: Node) {
  require Int(root) == 0
  claim every leaf: Node {
    if hierarchy.has_weight(leaf) { hierarchy.is_within(leaf, root) }
  } by {
    if hierarchy.has_weight(leaf) { is_within_root(hierarchy, leaf, root) }
  }
}

proof fn lists_one_more(
  tiles: [Tile],
  at: Int,
  inside: [Tile],
  hierarchy: Hierarchy,
  opened: Opened,
) {
  require 0 <= at < tiles.size
  require every done in 0..at { lists_its_children(tiles, done, hierarchy, opened) }
  require tiles[at].kind is :group(group, _)
    and list_all(inside, opened.children_of(hierarchy, group), hierarchy)
  claim every done in 0..at + 1 { lists_its_children(tiles + inside, done, hierarchy, opened) }
}

// Counts a leaf when only the first `done` tiles have been divided.
spec fn times_so_far(tiles: [Tile], done: Int, hierarchy: Hierarchy, leaf: Node) -> Int {
  require 0 <= done <= tiles.size

  times_shown(tiles[..done], hierarchy, leaf) + times_held(tiles[done..], hierarchy, leaf)
}

// Adding one group's tiles covers that group, and leaves the earlier ones covered.
proof fn covers_one_more(tiles: [Tile], at: Int, inside: [Tile]) {
  require 0 <= at < tiles.size and every done in 0..at { is_covered(tiles, done) }
  require every tile in tiles {
    if tile.parent is some(parent) { parent < at }
  }

  require every tile in inside { tile.parent is some(parent) and parent == at }
  require tiles[at].kind is :group(_, frame) and every x: Int, y: Int {
    inside.count(tile => tile.rect.contains(x, y)) == Int(frame.content.contains(x, y))
  }

  claim every done in 0..at + 1 { is_covered(tiles + inside, done) }

  prove every x: Int, y: Int {
    times_inside(inside, at, x, y) == inside.count(tile => tile.rect.contains(x, y))
  }
}

proof fn nests_one_more(
  tiles: [Tile],
  at: Int,
  inside: [Tile],
  hierarchy: Hierarchy,
  opened: Opened,
) {
  require opened.is_in(hierarchy)
    and 0 <= at < tiles.size
    and tiles[0].is_of(opened.group)
    and every later in 1..tiles.size { is_nested(tiles, later, hierarchy, opened) }
  require tiles[at].kind is :group(group, _) and hierarchy.has(group) and every tile in inside {
    tile.parent is some(parent)
      and parent == at
      and tile.depth == tiles[at].depth + 1
      and every node in tile.nodes() { opened.children_of(hierarchy, group).has(node) }
  }

  claim every later in 1..tiles.size + inside.size {
    is_nested(tiles + inside, later, hierarchy, opened)
  }
}

// Each open leaf that has weight counts once, and no other does. Until it's divided, the first tile
// stands for just what's open.
spec fn loses_no_leaf(tiles: [Tile], done: Int, hierarchy: Hierarchy, opened: Opened) -> Bool {
  0 <= done <= tiles.size
    and if done == 0 and not tiles.is_empty() {
      tiles.size == 1
    } else {
      every leaf: Node {
        if hierarchy.has_weight(leaf) {
          times_so_far(tiles, done, hierarchy, leaf) == Int(opened.holds(hierarchy, leaf))
        }
      }
    }
}

// A group that has a tile has weight to share out. Only the first tile can be the open group's.
proof fn can_be_divided(tiles: [Tile], at: Int, hierarchy: Hierarchy, opened: Opened) {
  require 0 <= at < tiles.size and opened.is_in(hierarchy) and are_from(tiles, hierarchy, opened)
  require tiles[0].is_of(opened.group) and no_node_has_two(tiles)
  claim if tiles[at].kind is :group(group, _) {
    hierarchy.has(group)
      and not hierarchy.is_leaf(group)
      and (group == opened.group) == (at == 0)
      and can_share(opened.children_of(hierarchy, group), hierarchy)
  }

  if tiles[at].kind is :group(group, _) { weighs_its_parts(hierarchy, group) }
}

// Dividing a group hands each open leaf in it to exactly one of the new tiles.
proof fn hands_leaves_down(
  tiles: [Tile],
  at: Int,
  inside: [Tile],
  hierarchy: Hierarchy,
  opened: Opened,
) {
  require 0 <= at < tiles.size and opened.is_in(hierarchy)
  require loses_no_leaf(tiles, at, hierarchy, opened)
  require tiles[at].kind is :group(group, _)
    and hierarchy.has(group)
    and not hierarchy.is_leaf(group)
    and (group == opened.group) == (at == 0)
    and every leaf: Node {
      if hierarchy.has_weight(leaf) {
        times_held(inside, hierarchy, leaf)
          == opened.children_of(hierarchy, group).count(child => hierarchy.is_within(leaf, child))
      }
    }

  claim loses_no_leaf(tiles + inside, at + 1, hierarchy, opened)

  if tiles[at].kind is :group(group, _) {
    prove every leaf: Node {
      if hierarchy.has_weight(leaf) {
        times_held(inside, hierarchy, leaf) == Int(
          if at == 0 { opened.holds(hierarchy, leaf) } else { hierarchy.is_within(leaf, group) }
        )
      }
    } by {
      if hierarchy.has_weight(leaf) { is_within_one_child(hierarchy, leaf, group) }
      if opened.choice is some(chosen) { is_chosen_once(hierarchy, opened.group, chosen, leaf) }
    }
  }
}

// A leaf or a remainder is never divided, so it shows whatever it holds.
proof fn shows_what_it_holds(tiles: [Tile], at: Int, hierarchy: Hierarchy, opened: Opened) {
  require 0 <= at < tiles.size and tiles[at].kind is not :group(..)
  require are_from(tiles, hierarchy, opened) and tiles[0].is_of(opened.group)
  require loses_no_leaf(tiles, at, hierarchy, opened)
  claim loses_no_leaf(tiles, at + 1, hierarchy, opened)

  if tiles[at].kind is :leaf(node) {
    prove every leaf: Node {
      if hierarchy.has_weight(leaf) { hierarchy.is_within(leaf, node) == (leaf == node) }
    } by {
      if hierarchy.has_weight(leaf) { is_within_one_child(hierarchy, leaf, node) }
    }
  }
}
