// The terms and lemmas that say when a group is cut afresh. None of this runs.

part of layout

type Outcome { cuts: Cuts, tiles: List<Tile> }

// Returns what comes of following some cuts. It only stands in for `follow`, which a claim can't
// call because it edits them.
fn Cuts.outcome(
  self,
  children: [Node],
  content: Rect,
  parent: Size,
  depth: Size,
  hierarchy: Hierarchy,
  weights: [Weight],
  options: Options,
) -> Outcome? {
  proved require hierarchy.weighs(weights) and can_share(children, hierarchy)

  var cuts = copy self
  tiles = cuts.follow(children, content, parent, depth, hierarchy, weights, options)
  Outcome { cuts, tiles }
}

// A group's tiles hide no more than a fresh cut would, beyond the allowance. It's cut afresh
// exactly when the cuts that it had would hide more, and its tiles and cuts are otherwise what
// comes of those. If it's cut afresh, or had no rows, it gathers no child that it has room for.
spec fn is_judged(
  tiles: [Tile],
  now: Cuts,
  is_recut: Bool,
  was: Cuts,
  children: [Node],
  content: Rect,
  parent: Size,
  depth: Size,
  hierarchy: Hierarchy,
  weights: [Weight],
  options: Options,
) -> Bool {
  if not hierarchy.weighs(weights) or not can_share(children, hierarchy) { return false }

  kept =
    was.outcome(children, content, parent, depth, hierarchy, weights, options) else return false
  fresh = Cuts {}.outcome(children, content, parent, depth, hierarchy, weights, options)
  fresh_hides = if fresh is some(outcome) { hidden_in(outcome.tiles) } else { 0 }
  limit = 100 * fresh_hides + options.allowance * children.sum(child => hierarchy.weight_of(child))
  chosen = if is_recut { fresh } else { some(kept) }
  100 * hidden_in(tiles) <= limit
    and is_recut == (100 * hidden_in(kept.tiles) > limit)
    and chosen is some(outcome)
    and tiles == outcome.tiles
    and now == outcome.cuts
    and if is_recut or was.rows.is_empty() {
      use_their_room(tiles, content, children, hierarchy, options)
    }
}

// If strips that fit could show all of the children, none is gathered. A squarified remainder has
// its children from heaviest to lightest, and no row of the first of them fits in it.
spec fn use_their_room(
  tiles: [Tile],
  content: Rect,
  children: [Node],
  hierarchy: Hierarchy,
  options: Options,
) -> Bool {
  weights = children.map(child => hierarchy.weight_of(child))
  room = Room { content, weights, min_side: options.min_side }
  every tile in tiles {
    if tile.kind is :remainder(nodes) {
      gathered = nodes.map(node => hierarchy.weight_of(node))
      match options.tiling {
        :strips => not room.fits_strips_to(children.size)
        :squarified => is_heaviest_first(gathered)
          and no_row_fits(tile.rect, gathered, gathered.sum(), options.min_side)
      }
    }
  }
}

// Each group that has a tile was judged in its content area, starting from its earlier cuts. No
// other group is listed, or has had its cuts changed.
spec fn Layout.has_judged(
  self,
  earlier: Map<Node, Cuts>,
  hierarchy: Hierarchy,
  weights: [Weight],
) -> Bool {
  (every at in 0..@tiles.size {
    is_judged_at(
      @tiles, at, earlier, @view.cuts, @recut, hierarchy, @view.opened, weights, @options,
    )
  }) and leaves_others_alone(@tiles, earlier, @view.cuts, @recut)
}

spec fn is_judged_at(
  tiles: [Tile],
  at: Int,
  earlier: Map<Node, Cuts>,
  later: Map<Node, Cuts>,
  recut: [Node],
  hierarchy: Hierarchy,
  opened: Opened,
  weights: [Weight],
  options: Options,
) -> Bool {
  if tiles.get(at) is some(tile) and tile.kind is :group(group, frame) {
    Size.of(at) is some(parent)
      and Size.of(tile.depth + 1) is some(depth)
      and later.get(group) is some(now)
      and is_judged(
        tiles_of(tiles, at),
        now,
        recut.has(group),
        earlier.get(group) else Cuts {},
        opened.children_of(hierarchy, group),
        frame.content,
        parent,
        depth,
        hierarchy,
        weights,
        options,
      )
  }
}

spec fn leaves_others_alone(
  divided: [Tile],
  earlier: Map<Node, Cuts>,
  later: Map<Node, Cuts>,
  recut: [Node],
) -> Bool {
  every group: Node {
    (any tile in divided { tile.kind is :group(own, _) and own == group })
      or (later.get(group) == earlier.get(group) and not recut.has(group))
  }
}

// A group is divided only once, so it starts from its earlier cuts, and the verdicts on the groups
// before it stand.
proof fn judges_one_more(
  tiles: [Tile],
  at: Int,
  inside: [Tile],
  earlier: Map<Node, Cuts>,
  was: Map<Node, Cuts>,
  now: Map<Node, Cuts>,
  recut: [Node],
  is_recut: Bool,
  hierarchy: Hierarchy,
  opened: Opened,
  weights: [Weight],
  options: Options,
) {
  require 0 <= at < tiles.size and no_node_has_two(tiles)
  require leaves_others_alone(tiles[..at], earlier, was, recut)
  require every done in 0..at {
    is_judged_at(tiles, done, earlier, was, recut, hierarchy, opened, weights, options)
  }

  require every tile in tiles {
    if tile.parent is some(parent) { parent < at }
  }

  require every tile in inside { tile.parent is some(parent) and parent == at }
  require tiles[at].kind is :group(group, frame)
    and Size.of(at) is some(parent)
    and Size.of(tiles[at].depth + 1) is some(depth)
    and now.get(group) is some(own)
    and is_judged(
      inside,
      own,
      is_recut,
      was.get(group) else Cuts {},
      opened.children_of(hierarchy, group),
      frame.content,
      parent,
      depth,
      hierarchy,
      weights,
      options,
    )
    and every other: Node { other == group or now.get(other) == was.get(other) }

  spec listed = if is_recut { recut + tiles[at].nodes() } else { recut }
  claim leaves_others_alone(tiles[..at + 1], earlier, now, listed)
  claim every done in 0..at + 1 {
    is_judged_at(tiles + inside, done, earlier, now, listed, hierarchy, opened, weights, options)
  }

  prove tiles_of(tiles + inside, at) == inside
  prove every done in 0..at { tiles_of(tiles + inside, done) == tiles_of(tiles, done) }
  if tiles[at].kind is :group(group, _) {
    prove was.get(group) == earlier.get(group) and not recut.has(group)
    prove is_judged_at(
      tiles + inside,
      at,
      earlier,
      now,
      listed,
      hierarchy,
      opened,
      weights,
      options,
    )
  }
}
