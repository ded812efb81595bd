# treemap
A Stet package that divides a rectangle of whole pixels among the leaves of a weighted tree, so that
disk usage, budgets and inventories can be seen as areas. It makes nearly square tiles or ordered
strips, gives a title band to each group with room for one, and gathers slivers into a remainder
tile. When weights change it can reuse its cuts, so that tiles don't jump around. Drawing the tiles
is up to you.

## Using it
Add it to your project with `stet add PATH/TO/THIS/FOLDER local/treemap`.

```stet
import local/treemap { Layout, Options, Rect, Tree }

data Entry { name: Text, bytes: Int = 0, inside: List<Entry> = [] }

fn main() {
  songs: List<Entry> = [Entry { name: "a.ogg", bytes: 4000 }, Entry { name: "b.ogg", bytes: 2000 }]
  home = Entry {
    name: "home",
    inside: [
      Entry { name: "music", inside: songs },
      Entry { name: "film.mkv", bytes: 3990 },
      Entry { name: "todo.txt", bytes: 6 },
      Entry { name: "done.txt", bytes: 4 },
    ],
  }

  // Say how to get a node's children, a leaf's weight, and what to keep of each node.
  var tree = Tree.of(home, entry => entry.inside, entry => entry.bytes, entry => entry.name)
  bounds = Rect { width: 400, height: 216 }
  layout = Layout(tree, bounds, Options { header_height: 16 })
  show(tree, layout)

  // The film is now the largest, but it stays on the right.
  tree.set_weight(tree.children(tree.root())[1], 9000)
  show(tree, layout.reuse(tree, bounds))
}

fn show(tree: Tree<Text>, layout: Layout) {
  for tile in layout.tiles {
    label = match tile.kind {
      :leaf(node) => "{tree.item(node)}"
      :group(node, _frame) => "{tree.item(node)}/"
      :remainder(nodes) => "{nodes.size} more"
    }

    Rect { x, y, width, height } = tile.rect
    Console.print("{label}: {width}x{height} at {x},{y}")
  }
}
```

| Call | What it does |
|-|-|
| `Tree.of(root, children, weight, item)` | Copies the shape of your own tree, however deep. A node with no children is a leaf. |
| `Tree.new(item)`, `add_group(parent, item)`, `add_leaf(parent, item, weight)` | Build a tree a node at a time. |
| `tree.set_weight(leaf, weight)` | Changes a leaf's weight. |
| `tree.root()`, and `item`, `parent`, `children`, `leaves`, `weight` and `is_leaf` of a node | Read the tree. |
| `Layout(tree, bounds, options)` | Makes `layout.tiles`. A group comes before what's in it, so draw them in order. |
| `layout.reuse(tree, bounds)` | Makes a new layout with the same options and cuts. It fails with `ShapeChanged` unless the tree has its old nodes in their old places. `add_leaf` and `add_group` keep that true, but a new `Tree.of` with other nodes usually doesn't. |

A weight is an Int, so give money in cents. A negative one, or a total that doesn't fit in an Int,
fails with a `WeightError`. Whatever weighs nothing gets no tile.

A tile has a `rect`, a `weight`, a `depth`, the position of its `parent` in `tiles`, and a `kind`:
- `:leaf(node)`.
- `:group(node, frame)`, where `frame.header` is the title band, if there is one, and
  `frame.content` is the area that its children cover.
- `:remainder(nodes)`, for those of a group's children that are too small to see. Some may be
  groups, and `tree.leaves(node)` lists what's in them.

| Option | Default | Meaning |
|-|-|-|
| `tiling` | `:squarified` | Nearly square tiles, heaviest first. `:strips` keeps the children in reading order. |
| `min_side` | 4 | A child that would be narrower or shorter than this goes into the remainder. |
| `header_height` | 16 | The height of a title band, or 0 for none. The children keep at least as much. |
| `header_min_width` | 32 | A narrower group gets no title band. |
| `padding` | 0 | The margin around a group's children, where there's room for it. |

Reused cuts keep tiles in place at the cost of their shapes, so make a fresh layout once the weights
have drifted far. A layout of a million nodes took at most a quarter of a second
when test/large.stet was timed.

## The demo
demo/main.stet reads lines of a weight and a path, and draws them as SVG.

    stet build demo/main.stet -o tmp/demo
    tmp/demo < demo/budget.txt > tmp/budget.svg
    tmp/demo strips < demo/budget.txt > tmp/strips.svg

## What's proved
These hold for every layout that's returned, fresh or reused, with any options:
- Each pixel of a group's content area is in exactly one of that group's tiles, and none of them
  reaches outside it. The first tile is the whole of `bounds`, and every other is in a group that
  comes before it. With no padding, a group's header and content area make up its whole tile.
- Each leaf with a positive weight has exactly one tile of its own or is in exactly one remainder,
  and never both.
- A group that has a header or padding still has `min_side` pixels each way for its children, and a
  header is never taller than the content area.
- Every tile but the root's or a remainder is at least `min_side` pixels each way. Every tile has at
  least one pixel, unless `bounds` has none.

## What's only tested
- That areas follow weights, that tiles are nearly square, and that only slivers are gathered. The
  squarified tiles are compared with a plain version of the published method.
- That a group with room does get its header, and that strips are in order.
- That reusing cuts swaps no tiles, and moves none if nothing has changed.
- That a `Tree` matches what you put in it, that tiles nest as its nodes do, and each tile's `weight`
  and `depth`.
- That a layout always finishes without a panic, on trees up to a million nodes wide or deep.

Adding a child to a leaf, or setting a group's weight, is checked at run time and panics. A `Node`
is only meaningful in the tree that it came from, and that isn't checked.
