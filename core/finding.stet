// Finds a layout's tiles without looking at them all.

part proofs/finding_proofs

import ./opened { Opened }
import ./rect { Rect }
import ./tile { Tile, are_from, is_listed, is_nested, lists_its_children }
import ./tree { Hierarchy, Node, Weight, weighs_its_parts }

// With a million tiles, this leaves a few thousand runs to look through.
const run_size = 256

// The pixels from `left` up to but not including `right`, and the same from `top` to `bottom`.
pub type Extent { left: Int, top: Int, right: Int, bottom: Int }

// Returns the extent of each run of tiles. Those that are listed together mostly lie together, so a
// pixel is in few of the extents.
pub fn extents_of(tiles: [Tile]) -> List<Extent> {
  claim are_extents_of(result, tiles)

  var extents = List<Extent>()
  for at, tile in tiles {
    invariant are_extents_of(extents, tiles[..at])

    if at % run_size == 0 {
      extents.push(Extent.of(tile.rect))
    } else {
      extents[at / run_size].take_in(Extent.of(tile.rect))
    }
  }

  extents
}

// Returns the position of the last tile that holds a pixel.
pub fn last_over(tiles: [Tile], extents: [Extent], x: Int, y: Int) -> Size? {
  proved require are_extents_of(extents, tiles)
  claim result == tiles.find_last_where(tile => tile.rect.contains(x, y))

  for run, extent in reverse extents {
    invariant every later in run * run_size..tiles.size { not tiles[later].rect.contains(x, y) }

    if not extent.contains(x, y) { continue }
    for at in reverse run * run_size..min((run + 1) * run_size, tiles.size) {
      if tiles[at].rect.contains(x, y) { return at }
    }
  }

  none
}

// Returns, for each node by its number, the position of its own tile or of the remainder that it's
// in.
pub fn homes_of(
  tiles: [Tile],
  parents: [Node?],
  weights: [Weight],
  hierarchy: ProofOnly<Hierarchy>,
  opened: ProofOnly<Opened>,
) -> List<Size?> {
  proved require hierarchy.has_parents(parents) and hierarchy.weighs(weights)
  proved require are_tiles_of(tiles, hierarchy, opened)
  claim are_homes(result, tiles, hierarchy, opened)

  proof list_only_what_is_shown(tiles, hierarchy, opened)
  var homes = List<Size?>.filled(parents.size, none)
  for at, tile in tiles {
    match tile.kind {
      :leaf(node) | :group(node, _) => homes[Int(node)] = at
      :remainder(nodes) => for position, node in nodes {
        invariant homes.size == parents.size and are_right_so_far(homes, tiles, hierarchy, opened)
        invariant every done in 0..at { have_homes(tiles[done].nodes(), homes) }
        invariant have_homes(nodes[..position], homes)

        homes[Int(node)] = at
      }
    }
  }

  // A parent comes before its children, so a remainder is handed down to any depth.
  for number, parent in parents {
    // The nodes before this one are done, so a parent that's shown has its home by now.
    invariant every node: Node {
      if Int(node) < number and is_shown(node, hierarchy, opened) { homes[Int(node)] is not none }
    }

    proof inherits(homes, number, tiles, hierarchy, opened)
    if homes[number] is none
        and weights[number] > 0
        and parent is some(group)
        and homes[Int(group)] is some(at)
        and tiles[at].kind is :remainder(_) {
      homes[number] = at
    }
  }

  homes
}

fn Extent.of(rect: Rect) -> Extent {
  Extent { left: rect.x, top: rect.y, right: rect.x + rect.width, bottom: rect.y + rect.height }
}

fn Extent.take_in(edit self, other: Extent) {
  @left = min(@left, other.left)
  @top = min(@top, other.top)
  @right = max(@right, other.right)
  @bottom = max(@bottom, other.bottom)
}

fn Extent.contains(self, x: Int, y: Int) -> Bool { @left <= x < @right and @top <= y < @bottom }
