// Lays out a whole tree, by dividing each group that has a tile among its children.

import ./division { divide }
import ./frame { Frame, frame_of }
import ./options { Options, Tiling }
import ./rect { Rect }
import ./tree { Hierarchy, Node, Tree, Weight }

pub data Tile {
  kind: Kind,
  rect: Rect,
  // The total weight of the leaves that the tile stands for.
  weight: Weight,
  // The position in `tiles` of the group that this tile is in. The root has none.
  parent: Size?,
  // How many groups the tile is in.
  depth: Size,
}

// A remainder holds those of a group's children, leaves or groups, that are too small to see.
pub type Kind = leaf(Node) | group(Node, Frame) | remainder(List<Node>)

// A group's tile comes before the tiles in it, so they can be drawn in order.
pub type Layout { pub readonly tiles: List<Tile> }

// Cuts `bounds` into tiles whose areas follow the tree's weights. Whatever weighs nothing gets no
// tile, so there are none at all if the whole tree weighs nothing.
pub fn Layout.new<Item: Owned>(
  tree: Tree<Item>,
  bounds: Rect,
  options: Options = Options {},
) -> Layout {
  lay_out(tree.hierarchy, bounds, options)
}

fn lay_out(hierarchy: Hierarchy, bounds: Rect, options: Options) -> Layout {
  weights = hierarchy.weights()
  root = hierarchy.root()
  var tiles = List<Tile>()
  if weights[Int(root)] > 0 {
    kind = kind_of(hierarchy, root, bounds, options)
    tiles.push(Tile { kind, rect: bounds, weight: weights[Int(root)], parent: none, depth: 0 })
  }

  // The list is its own queue, so a tree of any depth needs no stack.
  var at = 0
  while at < tiles.size {
    if tiles[at].kind is :group(group, frame) {
      order = line_up(hierarchy.children(group), weights, options.tiling)
      depth = tiles[at].depth + 1
      tiles.append(tiles_inside(frame.content, at, depth, order, hierarchy, weights, options))
    }

    at += 1
  }

  Layout { tiles }
}

// Returns the order in which children are offered a place.
fn line_up(children: [Node], weights: [Weight], tiling: Tiling) -> List<Node> {
  var order = copy children
  if tiling is :squarified { order.sort_by_int(child => -weights[Int(child)]) }
  order
}

fn tiles_inside(
  content: Rect,
  parent: Size,
  depth: Size,
  order: [Node],
  hierarchy: Hierarchy,
  weights: [Weight],
  options: Options,
) -> List<Tile> {
  lined_up: List<Weight> = order.map(child => weights[Int(child)])
  division = divide(content, lined_up, options.tiling, options.min_side)
  var tiles = List<Tile>(), gathered = List<Node>(), gathered_weight = 0
  for at, child in order {
    weight = lined_up[at]
    if division.places[at] is some(rect) {
      kind = kind_of(hierarchy, child, rect, options)
      tiles.push(Tile { kind, rect, weight, parent, depth })
    } else if weight > 0 {
      gathered.push(child)
      gathered_weight += weight
    }
  }

  if division.remainder is some(rect) {
    tiles.push(Tile { kind: :remainder(gathered), rect, weight: gathered_weight, parent, depth })
  }

  tiles
}

fn kind_of(hierarchy: Hierarchy, node: Node, rect: Rect, options: Options) -> Kind {
  if hierarchy.is_leaf(node) { :leaf(node) } else { :group(node, frame_of(rect, options)) }
}
