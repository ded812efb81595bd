// The tiles that a layout is made of.

part proofs/tile_proofs

import ./frame { Frame, frame_of }
import ./opened { Opened }
import ./options { Options }
import ./rect { Rect }
import ./tree { Hierarchy, Node, Weight }

pub data Tile {
  kind: Kind,
  rect: Rect,
  // The total weight of the leaves that the tile stands for.
  weight: Weight,
  // The position in `tiles` of the group that this tile is in. The first tile has none.
  parent: Size?,
  // How many of the layout's groups the tile is in.
  depth: Size,
}

// A remainder holds those of a group's children, leaves or groups, that are too small to see.
pub type Kind = leaf(Node) | group(Node, Frame) | remainder(List<Node>)

pub fn kind_of(
  hierarchy: Hierarchy,
  node: Node,
  rect: Rect,
  depth: Size,
  options: Options,
) -> Kind {
  if hierarchy.is_leaf(node) { :leaf(node) } else { :group(node, frame_of(rect, depth, options)) }
}
