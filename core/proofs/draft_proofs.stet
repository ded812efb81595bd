// The lemmas that show that finishing one more tile leaves a draft sound. None of this runs.

part of draft

// A group that has a tile has weight to share out. Only the first tile can be the open group's.
proof fn next_can_be_divided(draft: Draft) {
  spec tiles = draft.tiles
  spec at = draft.done
  spec hierarchy = draft.scene.hierarchy
  spec opened = draft.scene.opened

  require at < tiles.size and opened.is_in(hierarchy) and are_from(tiles, hierarchy, opened)
  require tiles[0].is_of(opened.group) and no_node_has_two(tiles)

  claim if tiles[at].kind is :group(group, _) {
    hierarchy.has(group)
      and not hierarchy.is_leaf(group)
      and (group == opened.group) == (at == 0)
      and can_share(opened.children_of(hierarchy, group), hierarchy)
  }

  if tiles[at].kind is :group(group, _) { weighs_its_parts(hierarchy, group) }
}

proof fn nests_one_more(draft: Draft, inside: [Tile]) {
  spec tiles = draft.tiles
  spec at = draft.done
  spec hierarchy = draft.scene.hierarchy
  spec opened = draft.scene.opened

  require opened.is_in(hierarchy)
    and 0 <= at < tiles.size
    and tiles[0].is_of(opened.group)
    and every later in 1..tiles.size { is_nested(tiles, later, hierarchy, opened) }
  require tiles[at].kind is :group(group, _) and hierarchy.has(group) and every tile in inside {
    tile.parent is some(parent)
      and parent == at
      and tile.depth == tiles[at].depth + 1
      and every node in tile.nodes() { opened.children_of(hierarchy, group).has(node) }
  }

  claim every later in 1..tiles.size + inside.size {
    is_nested(tiles + inside, later, hierarchy, opened)
  }
}

proof fn lists_one_more(draft: Draft, inside: [Tile]) {
  spec tiles = draft.tiles
  spec at = draft.done
  spec hierarchy = draft.scene.hierarchy
  spec opened = draft.scene.opened

  require at < tiles.size
  require every done in 0..at { lists_its_children(tiles, done, hierarchy, opened) }
  require tiles[at].kind is :group(group, _)
    and list_all(inside, opened.children_of(hierarchy, group), hierarchy)

  claim every done in 0..at + 1 { lists_its_children(tiles + inside, done, hierarchy, opened) }
}

// Adding one group's tiles covers that group, and leaves the earlier ones covered.
proof fn covers_one_more(tiles: [Tile], at: Int, inside: [Tile]) {
  require 0 <= at < tiles.size and every done in 0..at { is_covered(tiles, done) }
  require every tile in tiles {
    if tile.parent is some(parent) { parent < at }
  }

  require every tile in inside { tile.parent is some(parent) and parent == at }
  require tiles[at].kind is :group(_, frame) and every x: Int, y: Int {
    inside.count(tile => tile.rect.contains(x, y)) == Int(frame.content.contains(x, y))
  }

  claim every done in 0..at + 1 { is_covered(tiles + inside, done) }

  prove every x: Int, y: Int {
    times_inside(inside, at, x, y) == inside.count(tile => tile.rect.contains(x, y))
  }
}

// Dividing a group hands each open leaf in it to exactly one of the new tiles.
proof fn hands_leaves_down(draft: Draft, inside: [Tile]) {
  spec tiles = draft.tiles
  spec at = draft.done
  spec hierarchy = draft.scene.hierarchy
  spec opened = draft.scene.opened

  require at < tiles.size and opened.is_in(hierarchy)
  require loses_no_leaf(tiles, at, hierarchy, opened)
  require tiles[at].kind is :group(group, _)
    and hierarchy.has(group)
    and not hierarchy.is_leaf(group)
    and (group == opened.group) == (at == 0)
    and every leaf: Node {
      if hierarchy.has_weight(leaf) {
        times_held(inside, hierarchy, leaf)
          == opened.children_of(hierarchy, group).count(child => hierarchy.is_within(leaf, child))
      }
    }

  claim loses_no_leaf(tiles + inside, at + 1, hierarchy, opened)

  if tiles[at].kind is :group(group, _) {
    prove every leaf: Node {
      if hierarchy.has_weight(leaf) {
        times_held(inside, hierarchy, leaf) == Int(
          if at == 0 { opened.holds(hierarchy, leaf) } else { hierarchy.is_within(leaf, group) }
        )
      }
    } by {
      if hierarchy.has_weight(leaf) { is_within_one_child(hierarchy, leaf, group) }
      if opened.choice is some(chosen) { is_chosen_once(hierarchy, opened.group, chosen, leaf) }
    }
  }
}

// A leaf or a remainder is never divided, so it shows whatever it holds.
proof fn shows_what_it_holds(draft: Draft) {
  spec tiles = draft.tiles
  spec at = draft.done
  spec hierarchy = draft.scene.hierarchy
  spec opened = draft.scene.opened

  require at < tiles.size and tiles[at].kind is not :group(..)
  require are_from(tiles, hierarchy, opened) and tiles[0].is_of(opened.group)
  require loses_no_leaf(tiles, at, hierarchy, opened)

  claim loses_no_leaf(tiles, at + 1, hierarchy, opened)

  if tiles[at].kind is :leaf(node) {
    prove every leaf: Node {
      if hierarchy.has_weight(leaf) { hierarchy.is_within(leaf, node) == (leaf == node) }
    } by {
      if hierarchy.has_weight(leaf) { is_within_one_child(hierarchy, leaf, node) }
    }
  }
}

// A group is divided only once, so its tiles and its cuts leave those of other groups alone.
proof fn follows_one_more_group(draft: Draft, inside: [Tile], now: Map<Owner, Cuts>) {
  spec tiles = draft.tiles
  spec at = draft.done
  spec was = draft.cuts
  spec hierarchy = draft.scene.hierarchy
  spec opened = draft.scene.opened
  spec options = draft.scene.options

  require at < tiles.size and no_node_has_two(tiles) and no_node_has_two(inside)
  require every done in 0..at {
    follows_its_cuts(tiles, done, was, hierarchy, opened, options)
  }

  require opened.is_in(hierarchy) and tiles[0].is_of(opened.group)
  require every later in 1..tiles.size { is_nested(tiles, later, hierarchy, opened) }
  require every tile in tiles {
    if tile.parent is some(parent) { parent < at }
  }

  require tiles[at].kind is :group(group, frame)
    and now.get(owner_in(group, opened)) is some(own)
    and own.are_followed(
      inside,
      frame.content,
      opened.children_of(hierarchy, group),
      hierarchy,
      options,
    )
    and differ_only_for(owner_in(group, opened), was, now)
    and every tile in inside {
      every node in tile.nodes() { opened.children_of(hierarchy, group).has(node) }
    }

  claim no_node_has_two(tiles + inside)
  claim every done in 0..at + 1 {
    follows_its_cuts(tiles + inside, done, now, hierarchy, opened, options)
  }

  if tiles[at].kind is :group(group, frame) and now.get(owner_in(group, opened)) is some(own) {
    prove every node: Node {
      if place_of(inside, node) is not none { hierarchy.is_child_of(node, group) }
    }

    prove every node: Node {
      if hierarchy.is_child_of(node, group) { place_of(tiles, node) is none }
    }

    prove every node: Node {
      place_of(tiles + inside, node)
        == place_of(if hierarchy.is_child_of(node, group) { inside } else { tiles }, node)
    } by {
      place_in_either(tiles, inside, node)
    }

    prove every tile in inside {
      if tile.kind is :leaf(node) | :group(node, _) {
        hierarchy.is_child_of(node, group) and place_of(tiles, node) is none
      }
    }

    are_still_followed(
      own,
      inside,
      tiles + inside,
      frame.content,
      opened.children_of(hierarchy, group),
      hierarchy,
      options,
    )
    prove every done in 0..at {
      follows_its_cuts(tiles + inside, done, now, hierarchy, opened, options)
    } by {
      prove follows_its_cuts(tiles, done, was, hierarchy, opened, options)
      if tiles[done].kind is :group(other, its_frame)
          and was.get(owner_in(other, opened)) is some(its_cuts) {
        prove other != group
        are_still_followed(
          its_cuts,
          tiles,
          tiles + inside,
          its_frame.content,
          opened.children_of(hierarchy, other),
          hierarchy,
          options,
        )
      }
    }
  }
}

// A group is divided only once, so it starts from its first cuts, and the verdicts on the groups
// before it stand.
proof fn judges_one_more(draft: Draft, inside: [Tile], now: Map<Owner, Cuts>, is_recut: Bool) {
  spec tiles = draft.tiles
  spec at = draft.done
  spec first = draft.first_cuts
  spec scene = draft.scene

  require at < tiles.size and no_node_has_two(tiles)
  require leaves_others_alone(tiles[..at], first, draft.cuts, draft.recut, scene.opened)
  require every tile in tiles {
    if tile.parent is some(parent) { parent < at }
  }

  require every tile in inside { tile.parent is some(parent) and parent == at }
  require tiles[at].kind is :group(group, _)
    and scene.interior_of(tiles[at], at) is some(interior)
    and now.get(owner_in(group, scene.opened)) is some(own)
    and is_judged(
      inside,
      own,
      is_recut,
      draft.cuts.get(owner_in(group, scene.opened)) else Cuts(),
      interior,
    )
    and differ_only_for(owner_in(group, scene.opened), draft.cuts, now)

  spec listed = if is_recut { draft.recut + tiles[at].nodes() } else { draft.recut }
  claim leaves_others_alone(tiles[..at + 1], first, now, listed, scene.opened)
  claim if draft.has_judged() {
    every done in 0..at + 1 {
      is_judged_at(tiles + inside, done, first, now, listed, scene)
    }
  }

  prove tiles_of(tiles + inside, at) == inside
  prove every done in 0..at { tiles_of(tiles + inside, done) == tiles_of(tiles, done) }
  if tiles[at].kind is :group(group, _) {
    owner = owner_in(group, scene.opened)
    prove draft.cuts.get(owner) == first.get(owner) and not draft.recut.has(group)
    prove is_judged_at(tiles + inside, at, first, now, listed, scene)
  }
}

proof fn uses_room_in_one_more(draft: Draft, inside: [Tile], is_recut: Bool) {
  spec tiles = draft.tiles
  spec at = draft.done
  spec first = draft.first_cuts
  spec hierarchy = draft.scene.hierarchy
  spec opened = draft.scene.opened
  spec options = draft.scene.options

  require at < tiles.size and no_node_has_two(tiles)
  require leaves_others_alone(tiles[..at], first, draft.cuts, draft.recut, opened)
  require every done in 0..at {
    uses_room_at(tiles, done, first, draft.recut, hierarchy, opened, options)
  }

  require every tile in tiles {
    if tile.parent is some(parent) { parent < at }
  }

  require every tile in inside { tile.parent is some(parent) and parent == at }
  require tiles[at].kind is :group(group, frame)
    and if is_recut or (draft.cuts.get(owner_in(group, opened)) else Cuts()).rows.is_empty() {
      use_their_room(
        inside,
        frame.content,
        opened.children_of(hierarchy, group),
        hierarchy,
        options,
      )
    }

  spec listed = if is_recut { draft.recut + tiles[at].nodes() } else { draft.recut }
  claim every done in 0..at + 1 {
    uses_room_at(tiles + inside, done, first, listed, hierarchy, opened, options)
  }

  prove tiles_of(tiles + inside, at) == inside
  prove every done in 0..at { tiles_of(tiles + inside, done) == tiles_of(tiles, done) }
}

proof fn keeps_one_more(draft: Draft, group: Node, now: Map<Owner, Cuts>, is_recut: Bool) {
  spec opened = draft.scene.opened
  spec owner = owner_in(group, opened)
  spec listed = if is_recut { [group] } else { [] }

  require are_kept(draft.first_cuts, draft.cuts, draft.recut, opened)
  require differ_only_for(owner, draft.cuts, now)
  require is_recut
    or (now.get(owner) is some(own) and own.extends(draft.cuts.get(owner) else Cuts()))

  claim are_kept(draft.first_cuts, now, draft.recut + listed, opened)
}
