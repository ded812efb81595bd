// Judges every group in the plainest way. The model keeps each group's cuts in a layout of that
// group alone, whose allowance of 100 means that it's never cut afresh.

import treemap { Layout, Node, Opened, Options, Rect, Tile, Tree }
import ./checks { nodes_of, tiles_in, weight_of }
import ./samples { flat_tree }

// The cuts of an open choice are kept under none.
pub data Model { opened: Opened, cuts: Map<Node?, Layout> = Map() }

pub fn Model.open(self, opened: Opened, afresh: Bool) -> Model {
  var cuts = copy @cuts
  cuts.retain((group, _) => group is not none and not afresh)
  Model { opened, cuts }
}

pub fn check_against_model(tree: Tree<Int>, options: Options, layout: Layout, edit model: Model) {
  var recut = List<Node>()
  for at, tile in layout.tiles {
    :group(group, frame) = tile.kind else continue
    choice = if at == 0 { model.opened.choice } else { none }
    key = if choice is none { some(group) } else { none }
    children: List<Node> = choice else tree.children(group)
    flat = alone(tree, children)
    fresh = Layout(flat, frame.content, Options { ..unframed(options), allowance: 100 })
    kept = if model.cuts.get(key) is some(last) { last.reuse(flat, frame.content) } else { fresh }
    extra = gathered_weight(kept.tiles) - gathered_weight(fresh.tiles)
    is_recut = i128(extra) * 100 > i128(tile.weight) * options.allowance
    if is_recut { recut.push(group) }

    model.cuts[key] = if is_recut { fresh } else { kept }
    expect by_position(children, tiles_in(layout, at))
      == by_position(flat.children(flat.root()), tiles_in(model.cuts[key], 0))
  }

  expect layout.recut == recut
}

pub fn gathered_weight(tiles: [Tile]) -> Int {
  tiles.filter(tile => tile.kind is :remainder(_)).sum(tile => tile.weight)
}

// Returns a tree with a leaf for each of these children, so that they can be laid out by
// themselves.
pub fn alone(tree: Tree<Int>, children: [Node]) -> Tree<Int> {
  flat_tree(children.map(child => weight_of(tree, child)))
}

pub fn unframed(options: Options) -> Options {
  Options { ..options, header_height: 0, header_heights_by_depth: [], padding: 0 }
}

// Describes a group's tiles so that those of two trees can be compared.
fn by_position(children: [Node], tiles: [Tile]) -> List<(Rect, Bool, List<Int?>)> {
  tiles.map(
    tile => (tile.rect, tile.kind is :remainder(_), nodes_of(tile).map(node => children.find(node)))
  )
}
