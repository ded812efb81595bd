// Lays out a whole tree, by dividing each group that has a tile among its children.

import ./division { divide }
import ./frame { Frame, frame_of }
import ./options { Options, Tiling }
import ./rect { Rect }
import ./space { Row }
import ./tree { Hierarchy, Node, Tree, Weight }

pub data Tile {
  kind: Kind,
  rect: Rect,
  // The total weight of the leaves that the tile stands for.
  weight: Weight,
  // The position in `tiles` of the group that this tile is in. The root has none.
  parent: Size?,
  // How many groups the tile is in.
  depth: Size,
}

// A remainder holds those of a group's children, leaves or groups, that are too small to see.
pub type Kind = leaf(Node) | group(Node, Frame) | remainder(List<Node>)

pub type Layout {
  // A group's tile comes before the tiles in it, so they can be drawn in order.
  pub readonly tiles: List<Tile>,
  options: Options,
  // A group keeps its cuts while it's out of sight, so that it comes back as it was.
  cuts: Map<Node, Cuts>,
  // The shape of the tree that the cuts were made for.
  parents: List<Node?>,
}

// How a group was divided, in terms that depend on neither weights nor pixels. The rows take their
// children from the front of `order`, and those that are left over aren't tied to a place yet.
type Cuts { order: List<Node> = [], rows: List<Row> = [] }

pub data ShapeChanged {}

ShapeChanged is Shown {
  fn text(self) -> Text { "the cuts were made for a tree of another shape" }
}

// Cuts `bounds` into tiles whose areas follow the tree's weights. Whatever weighs nothing gets no
// tile, so there are none at all if the whole tree weighs nothing.
pub fn Layout.new<Item: Owned>(
  tree: Tree<Item>,
  bounds: Rect,
  options: Options = Options {},
) -> Layout {
  lay_out(tree.hierarchy, bounds, options, Map())
}

// Lays a tree out again with this layout's options and cuts, so that tiles change size but keep
// their rows and their order. The weights and the bounds may differ, and nodes may have been added
// after the old ones. Any other change to the tree's shape is refused.
pub fn Layout.reuse<Item: Owned>(self, tree: Tree<Item>, bounds: Rect) -> Layout
    fails ShapeChanged {
  if not tree.hierarchy.has_grown_from(@parents) { fail ShapeChanged {} }
  lay_out(tree.hierarchy, bounds, @options, @cuts)
}

fn lay_out(
  hierarchy: Hierarchy,
  bounds: Rect,
  options: Options,
  take cuts: Map<Node, Cuts>,
) -> Layout {
  weights = hierarchy.weights()
  root = hierarchy.root()
  var tiles = List<Tile>()
  if weights[Int(root)] > 0 {
    kind = kind_of(hierarchy, root, bounds, options)
    tiles.push(Tile { kind, rect: bounds, weight: weights[Int(root)], parent: none, depth: 0 })
  }

  // The list is its own queue, so a tree of any depth needs no stack.
  var at = 0
  while at < tiles.size {
    if tiles[at].kind is :group(group, frame) {
      edit group_cuts = cuts.get_or_insert(group, Cuts {})
      group_cuts.line_up(hierarchy.children(group), weights, options.tiling)
      depth = tiles[at].depth + 1
      tiles.append(
        tiles_inside(frame.content, at, depth, edit group_cuts, hierarchy, weights, options)
      )
    }

    at += 1
  }

  Layout { tiles, options, cuts, parents: hierarchy.parents() }
}

// Adds the children that are new, and puts those that no row has taken in the tiling's order.
fn Cuts.line_up(edit self, children: [Node], weights: [Weight], tiling: Tiling) {
  @order.extend(children[@order.size..])
  if tiling is :squarified {
    @order[@rows.sum(row => row.size)..].sort_by_int(child => -weights[Int(child)])
  }
}

fn tiles_inside(
  content: Rect,
  parent: Size,
  depth: Size,
  edit cuts: Cuts,
  hierarchy: Hierarchy,
  weights: [Weight],
  options: Options,
) -> List<Tile> {
  lined_up: List<Weight> = cuts.order.map(child => weights[Int(child)])
  division = divide(content, lined_up, edit cuts.rows, options.tiling, options.min_side)
  var tiles = List<Tile>(), gathered = List<Node>(), gathered_weight = 0
  for at, child in cuts.order {
    weight = lined_up[at]
    if division.places[at] is some(rect) {
      kind = kind_of(hierarchy, child, rect, options)
      tiles.push(Tile { kind, rect, weight, parent, depth })
    } else if weight > 0 {
      gathered.push(child)
      gathered_weight += weight
    }
  }

  if division.remainder is some(rect) {
    tiles.push(Tile { kind: :remainder(gathered), rect, weight: gathered_weight, parent, depth })
  }

  tiles
}

fn kind_of(hierarchy: Hierarchy, node: Node, rect: Rect, options: Options) -> Kind {
  if hierarchy.is_leaf(node) { :leaf(node) } else { :group(node, frame_of(rect, options)) }
}
