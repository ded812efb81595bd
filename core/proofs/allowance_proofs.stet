// The terms and lemmas that say when a group is cut afresh. None of this runs.

part of layout

// Each group that has a tile was judged in its content area, starting from its earlier cuts. No
// other group is listed, or has had its cuts changed.
spec fn Layout.has_judged(
  self,
  earlier: Map<Owner, Cuts>,
  hierarchy: Hierarchy,
  weights: [Weight],
) -> Bool {
  (every at in 0..@tiles.size {
    is_judged_at(
      @tiles, at, earlier, @view.cuts, @recut, hierarchy, @view.opened, weights, @options,
    )
  }) and leaves_others_alone(@tiles, earlier, @view.cuts, @recut, @view.opened)
}

spec fn is_judged_at(
  tiles: [Tile],
  at: Int,
  earlier: Map<Owner, Cuts>,
  later: Map<Owner, Cuts>,
  recut: [Node],
  hierarchy: Hierarchy,
  opened: Opened,
  weights: [Weight],
  options: Options,
) -> Bool {
  if tiles.get(at) is some(tile) and tile.kind is :group(group, frame) {
    Size.of(at) is some(parent)
      and Size.of(tile.depth + 1) is some(depth)
      and later.get(owner_in(group, opened)) is some(now)
      and is_judged(
        tiles_of(tiles, at),
        now,
        recut.has(group),
        earlier.get(owner_in(group, opened)) else Cuts(),
        Interior {
          children: opened.children_of(hierarchy, group),
          content: frame.content,
          parent,
          depth,
          hierarchy,
          weights,
          options,
        },
      )
  }
}

spec fn leaves_others_alone(
  divided: [Tile],
  earlier: Map<Owner, Cuts>,
  later: Map<Owner, Cuts>,
  recut: [Node],
  opened: Opened,
) -> Bool {
  every group: Node {
    (any tile in divided { tile.kind is :group(own, _) and own == group })
      or (later.get(owner_in(group, opened)) == earlier.get(owner_in(group, opened))
        and not recut.has(group))
  }
}

// A group is divided only once, so it starts from its earlier cuts, and the verdicts on the groups
// before it stand.
proof fn judges_one_more(
  tiles: [Tile],
  at: Int,
  inside: [Tile],
  earlier: Map<Owner, Cuts>,
  was: Map<Owner, Cuts>,
  now: Map<Owner, Cuts>,
  recut: [Node],
  is_recut: Bool,
  hierarchy: Hierarchy,
  opened: Opened,
  weights: [Weight],
  options: Options,
) {
  require 0 <= at < tiles.size and no_node_has_two(tiles)
  require leaves_others_alone(tiles[..at], earlier, was, recut, opened)
  require every done in 0..at {
    is_judged_at(tiles, done, earlier, was, recut, hierarchy, opened, weights, options)
  }

  require every tile in tiles {
    if tile.parent is some(parent) { parent < at }
  }

  require every tile in inside { tile.parent is some(parent) and parent == at }
  require tiles[at].kind is :group(group, frame)
    and Size.of(at) is some(parent)
    and Size.of(tiles[at].depth + 1) is some(depth)
    and now.get(owner_in(group, opened)) is some(own)
    and is_judged(inside, own, is_recut, was.get(owner_in(group, opened)) else Cuts(), Interior {
      children: opened.children_of(hierarchy, group),
      content: frame.content,
      parent,
      depth,
      hierarchy,
      weights,
      options,
    })
    and every other: Owner {
      other == owner_in(group, opened) or now.get(other) == was.get(other)
    }

  spec listed = if is_recut { recut + tiles[at].nodes() } else { recut }
  claim leaves_others_alone(tiles[..at + 1], earlier, now, listed, opened)
  claim every done in 0..at + 1 {
    is_judged_at(tiles + inside, done, earlier, now, listed, hierarchy, opened, weights, options)
  }

  prove tiles_of(tiles + inside, at) == inside
  prove every done in 0..at { tiles_of(tiles + inside, done) == tiles_of(tiles, done) }
  if tiles[at].kind is :group(group, _) {
    prove was.get(owner_in(group, opened)) == earlier.get(owner_in(group, opened))
      and not recut.has(group)
    prove is_judged_at(
      tiles + inside,
      at,
      earlier,
      now,
      listed,
      hierarchy,
      opened,
      weights,
      options,
    )
  }
}
