// The terms that say what holds of a draft at each step. None of this runs.

part of draft

pub spec fn Scene.is_sound(self) -> Bool {
  @hierarchy.weighs(@weights) and @opened.is_in(@hierarchy)
}

pub spec fn Draft.began_with(self, scene: Scene, bounds: Rect, cuts: Map<Owner, Cuts>) -> Bool {
  identical(@scene, scene) and @bounds == bounds and identical(@first_cuts, cuts)
}

pub spec fn Draft.continues(self, earlier: Draft) -> Bool {
  @began_with(earlier.scene, earlier.bounds, earlier.first_cuts)
}

// Every rule but the allowance holds of the groups that have been divided so far.
pub spec fn Draft.is_sound(self) -> Bool {
  @scene.is_sound()
    and @done <= @tiles.size
    and @has_sound_tiles()
    and @loses_nothing()
    and @has_sound_cuts()
}

// So does the allowance. This is kept out of any `proved require`, since it supposes that its calls
// of `Cuts.follow` return, and every other claim would then have to suppose so too.
pub spec fn Draft.has_judged(self) -> Bool {
  every at in 0..@done { is_judged_at(@tiles, at, @first_cuts, @cuts, @recut, @scene) }
}

// The tiles nest as the tree does, from the top down, and are large enough to see.
spec fn Draft.has_sound_tiles(self) -> Bool {
  Scene { hierarchy, opened, options, .. } = @scene
  (if @tiles.first() is some(first) {
    first.is_top(opened.group, @bounds)
  } else {
    opened.weight_of(hierarchy, opened.group) == 0
  })
    and are_from(@tiles, hierarchy, opened)
    and no_node_has_two(@tiles)
    and (every later in 1..@tiles.size { is_nested(@tiles, later, hierarchy, opened) })
    and (every tile in @tiles {
      if tile.parent is some(parent) { parent < @done }
    })
    and go_deeper(@tiles)
    and (@done >= @tiles.size or every tile in @tiles { tile.depth <= @tiles[@done].depth + 1 })
    and (every tile in @tiles { tile.is_sound(options) })
    and (@bounds.is_empty() or every tile in @tiles { not tile.rect.is_empty() })
}

// The groups that have been divided are covered, and each open leaf is either shown by now or
// inside one tile that's still waiting.
spec fn Draft.loses_nothing(self) -> Bool {
  Scene { hierarchy, opened, .. } = @scene
  (every at in 0..@done { is_covered(@tiles, at) })
    and (every at in 0..@done { lists_its_children(@tiles, at, hierarchy, opened) })
    and loses_no_leaf(@tiles, @done, hierarchy, opened)
}

// Those groups follow their cuts, and the others have the cuts that they began with.
spec fn Draft.has_sound_cuts(self) -> Bool {
  Scene { hierarchy, opened, options, .. } = @scene
  @done <= @tiles.size
    and suit_tiling(@cuts, options.tiling)
    and are_kept(@first_cuts, @cuts, @recut, opened)
    and (every at in 0..@done {
      follows_its_cuts(@tiles, at, @cuts, hierarchy, opened, options)
    })
    and (every at in 0..@done {
      uses_room_at(@tiles, at, @first_cuts, @recut, hierarchy, opened, options)
    })
    and leaves_others_alone(@tiles[..@done], @first_cuts, @cuts, @recut, opened)
    and every group in @recut {
      @first_cuts.has(owner_in(group, opened)) and options.allowance < 100
    }
}

// Each open leaf that has weight counts once, and no other does. Until it's divided, the first tile
// stands for just what's open.
spec fn loses_no_leaf(tiles: [Tile], done: Int, hierarchy: Hierarchy, opened: Opened) -> Bool {
  0 <= done <= tiles.size
    and if done == 0 and not tiles.is_empty() {
      tiles.size == 1
    } else {
      every leaf: Node {
        if hierarchy.has_weight(leaf) {
          times_so_far(tiles, done, hierarchy, leaf) == Int(opened.holds(hierarchy, leaf))
        }
      }
    }
}

// Counts a leaf when only the first `done` tiles have been divided.
spec fn times_so_far(tiles: [Tile], done: Int, hierarchy: Hierarchy, leaf: Node) -> Int {
  require 0 <= done <= tiles.size

  times_shown(tiles[..done], hierarchy, leaf) + times_held(tiles[done..], hierarchy, leaf)
}

// If this tile is a group, the tiles in it follow its cuts.
pub spec fn follows_its_cuts(
  tiles: [Tile],
  at: Int,
  cuts: Map<Owner, Cuts>,
  hierarchy: Hierarchy,
  opened: Opened,
  options: Options,
) -> Bool {
  if tiles.get(at) is some(tile) and tile.kind is :group(group, frame) {
    cuts.get(owner_in(group, opened)) is some(own)
      and own.are_followed(
        tiles,
        frame.content,
        opened.children_of(hierarchy, group),
        hierarchy,
        options,
      )
  }
}

// If this tile is a group whose cut was fresh, it gathers no child that it has room for.
pub spec fn uses_room_at(
  tiles: [Tile],
  at: Int,
  earlier: Map<Owner, Cuts>,
  recut: [Node],
  hierarchy: Hierarchy,
  opened: Opened,
  options: Options,
) -> Bool {
  if tiles.get(at) is some(tile) and tile.kind is :group(group, frame) {
    had_rows = earlier.get(owner_in(group, opened)) is some(was) and not was.rows.is_empty()
    if recut.has(group) or not had_rows {
      use_their_room(
        tiles_of(tiles, at),
        frame.content,
        opened.children_of(hierarchy, group),
        hierarchy,
        options,
      )
    }
  }
}

// If this tile is a group, it was judged in its content area, starting from its earlier cuts.
pub spec fn is_judged_at(
  tiles: [Tile],
  at: Int,
  earlier: Map<Owner, Cuts>,
  later: Map<Owner, Cuts>,
  recut: [Node],
  scene: Scene,
) -> Bool {
  if tiles.get(at) is some(tile) and tile.kind is :group(group, _) {
    owner = owner_in(group, scene.opened)
    scene.interior_of(tile, at) is some(interior)
      and later.get(owner) is some(now)
      and is_judged(
        tiles_of(tiles, at),
        now,
        recut.has(group),
        earlier.get(owner) else Cuts(),
        interior,
      )
  }
}

// Returns what's inside the tile at this position, if it's a group.
spec fn Scene.interior_of(self, tile: Tile, at: Int) -> Interior? {
  :group(group, frame) = tile.kind else return none
  Interior {
    children: @opened.children_of(@hierarchy, group),
    content: frame.content,
    parent: try Size.of(at),
    depth: try Size.of(tile.depth + 1),
    hierarchy: @hierarchy,
    weights: @weights,
    options: @options,
  }
}

// A group that has none of these tiles isn't listed, and its cuts haven't changed.
pub spec fn leaves_others_alone(
  divided: [Tile],
  earlier: Map<Owner, Cuts>,
  later: Map<Owner, Cuts>,
  recut: [Node],
  opened: Opened,
) -> Bool {
  every group: Node {
    (any tile in divided { tile.kind is :group(own, _) and own == group })
      or (later.get(owner_in(group, opened)) == earlier.get(owner_in(group, opened))
        and not recut.has(group))
  }
}

spec fn differ_only_for(owner: Owner, was: Map<Owner, Cuts>, now: Map<Owner, Cuts>) -> Bool {
  every other: Owner { other == owner or now.get(other) == was.get(other) }
}
