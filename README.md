# treemap
A Stet package that divides a rectangle of whole pixels among the leaves of a weighted tree, so that
disk usage, budgets and inventories can be seen as areas. It makes nearly square tiles or ordered
strips, gives a title band to each group with room for one, and gathers slivers into a remainder
tile. When weights change it can reuse its cuts, so that tiles don't jump around. You can open a
group or a remainder to look closer, and go back. Drawing the tiles is up to you.

## Using it
Add it to your project with `stet add PATH/TO/THIS/FOLDER local/treemap`.

```stet
import local/treemap { Layout, Options, Rect, Tree }

data Entry { name: Text, bytes: Int = 0, inside: List<Entry> = [] }

fn main() {
  songs: List<Entry> = [Entry { name: "a.ogg", bytes: 4000 }, Entry { name: "b.ogg", bytes: 2000 }]
  home = Entry {
    name: "home",
    inside: [
      Entry { name: "music", inside: songs },
      Entry { name: "film.mkv", bytes: 3990 },
      Entry { name: "todo.txt", bytes: 6 },
      Entry { name: "done.txt", bytes: 4 },
    ],
  }

  // Say how to get a node's children, a leaf's weight, and what to keep of each node.
  var tree = Tree.of(home, entry => entry.inside, entry => entry.bytes, entry => entry.name)
  bounds = Rect { width: 400, height: 216 }
  layout = Layout(tree, bounds, Options { header_height: 16 })
  show(tree, layout)

  // The film is now the largest, but it stays on the right.
  tree.set_weight(tree.children(tree.root())[1], 9000)
  show(tree, layout.reuse(tree, bounds))
}

fn show(tree: Tree<Text>, layout: Layout) {
  for tile in layout.tiles {
    label = match tile.kind {
      :leaf(node) => "{tree.item(node)}"
      :group(node, _frame) => "{tree.item(node)}/"
      :remainder(nodes) => "{nodes.size} more"
    }

    Rect { x, y, width, height } = tile.rect
    Console.print("{label}: {width}x{height} at {x},{y}")
  }
}
```

| Call | What it does |
|-|-|
| `Tree.of(root, children, weight, item)` | Copies the shape of your own tree, however deep. A node with no children is a leaf. |
| `Tree.of(root, children, weight, item, is_group)` | The same, but a node for which `is_group` is true is a group even with no children, and isn't asked for a weight. A node with children is always a group. |
| `Tree.new(item)`, `add_group(parent, item)`, `add_leaf(parent, item, weight)` | Build a tree a node at a time. |
| `tree.set_weight(leaf, weight)` | Changes a leaf's weight. |
| `tree.root()`, and `item`, `parent`, `children`, `leaves`, `weight` and `is_leaf` of a node | Read the tree. |
| `Layout(tree, bounds, options)` | Makes `layout.tiles`. A group comes before what's in it, so draw them in order. |
| `layout.reuse(tree, bounds)` | Makes a new layout with the same options and cuts. It fails with `ShapeChanged` unless the tree has its old nodes in their old places. |
| `layout.recut` | Lists the groups whose old cuts were replaced to make this layout, in the order of their tiles. |

**Without `is_group`, an empty folder is copied as a leaf, and adding a file to it panics.** So if
your tree can grow, pass something like `is_group: entry => entry.is_folder`.

A weight is an Int, so give money in cents. A negative one, or a total that doesn't fit in an Int,
fails with a `WeightError`. Whatever weighs nothing gets no tile.

A tile has a `rect`, a `weight`, a `depth`, the position of its `parent` in `tiles`, and a `kind`:
- `:leaf(node)`.
- `:group(node, frame)`, where `frame.header` is the title band, if there is one, and
  `frame.content` is the area that its children cover.
- `:remainder(nodes)`, for those of a group's children that are too small to see. Some may be
  groups, and `tree.leaves(node)` lists what's in them.

| Option | Default | Meaning |
|-|-|-|
| `tiling` | `:squarified` | Nearly square tiles, heaviest first. `:strips` keeps the children in reading order. |
| `min_side` | 4 | A child that would be narrower or shorter than this goes into the remainder. |
| `header_height` | 16 | The ordinary height of a title band, or 0 for none. The children keep at least as much. |
| `header_min_width` | 32 | A narrower group gets no ordinary title band. |
| `header_heights_by_depth` | `[]` | The heights of the title bands at depth 0, 1 and so on, with 0 for none. At these depths, the two options above don't apply. |
| `padding` | 0 | The margin around a group's children, where there's room for it. |
| `allowance` | 10 | How much more of a group reused cuts may gather than a fresh cut would, as a percentage of its weight, from 0 to 100. |

With `header_heights_by_depth: [30, 20]`, the first tile has a band of 30, whatever is open. The
groups just inside it have bands of 20, and deeper ones have the ordinary band, or none if
`header_height` is 0.

**A listed band needs room, as any other does,** and is never made shorter to fit. The children have
to keep at least its height, and `min_side` each way. So a band of 30 needs a tile at least 60 high,
plus its padding. In a shorter one `frame.header` is none, even in the first tile.

**What's gathered.** Tiles are cut in rows. A row *fits* an area if it goes right across it, and by
exact shares of that area, each child in it gets `min_side` each way. In a fresh cut:
- Strips gather nothing if all of the children that have weight can be put in order into strips that
  fit. If there are no such strips, even children that are large enough to see may be gathered.
- Squarified tiles leave a remainder only if no row of its heaviest children fits along its top or
  its left side. Earlier rows aren't chosen again, so some other arrangement might show more.

Reused cuts keep tiles in place at the cost of their shapes, and a tile that gets too thin is
gathered however much it weighs. So `reuse` judges each group that has a tile, from the root down.
If its old cuts would put more weight in its own remainder than a fresh cut of its content area
would, by over the allowance, it's cut afresh and keeps the new cuts. The groups inside it keep
their own, and are judged in turn. Fade the groups in `layout.recut`, and slide the rest.

A group can still hide as much as the allowance more than a fresh cut, and that can add up from
level to level. A tile that's thin but not gathered is left so. With an allowance of 100, no group
is ever cut afresh, and a whole one can be hidden.

`reuse` knows a node by the order in which it was added, and not by its item. So it suits the same
tree after `set_weight`, `add_leaf` or `add_group`, or a new `Tree.of` of the same nodes in the same
order. With any other tree it fails, or gives a node the place that another had.

A layout of a million nodes takes about half a second at most, and finding a tile in it takes some
microseconds, as timed by test/large.stet.

## Opening and going back
With the tree and the layout above, a click opens what's under the mouse:

```stet
fn click(layout: Layout, tree: Tree<Text>, bounds: Rect, x: Int, y: Int) -> Layout {
  at = layout.tile_at(x, y) else return layout
  match layout.tiles[at].kind {
    :leaf(_) => layout
    :group(group, _frame) => layout.open_group(tree, group, bounds)
    :remainder(nodes) => layout.open_children(tree, nodes, bounds)
  }
}

fn look_closer(layout: Layout, tree: Tree<Text>, bounds: Rect) {
  // This is the title band of "music", which then fills the bounds.
  closer = click(layout, tree, bounds, 10, 20)
  show(tree, closer)
  if closer.can_go_back() { show(tree, closer.go_back(tree, bounds)) }
}
```

| Call | What it does |
|-|-|
| `layout.open_group(tree, group, bounds)` | Makes a layout of any group alone, in sight or not. Its first tile is that group, at depth 0. |
| `layout.open_children(tree, children, bounds)` | The same for a choice of one group's children, named in any order. The first tile is their group, and weighs just what they do. |
| `layout.go_back(tree, bounds)` | Gives just what reusing the layout that this was opened from would. Cuts made since are forgotten. |
| `layout.can_go_back()` | Says whether there's such a layout. |
| `layout.opened()` | Gives the `group` that's open, which at first is the root, and the `choice` of its children, if there is one. |
| `layout.tile_at(x, y)` | Gives the position in `tiles` of the deepest tile that holds a pixel, or none. A header or padding belongs to its group. |
| `layout.tile_of(node)` | Gives the position of a node's own tile, or else of the remainder that holds it, however deep. There's none if it's outside what's open, or weighed nothing or didn't exist when the layout was made. |

Opening is a reuse, so groups keep their cuts, are judged in their new areas, and may be listed in
`recut`. Stretched strips can be thin, so either call takes `afresh: true`, which forgets all cuts
and gives a fresh layout of that part alone.

`reuse` keeps the same part open, and has no tiles while that weighs nothing. A choice stays the
same children, and is cut like a new group of only those. From then on it's judged by its own weight
and listed as its group, whose own cuts are left alone.

**A remainder that fills the picture can open to the same picture.** Open a part of it instead, such
as `nodes.first_items(100)`.

| Failure | When |
|-|-|
| `ShapeChanged` | `reuse` would refuse the tree. For `go_back`, that's the earlier layout's `reuse`. |
| `OpenError.not_a_group` | `open_group` was given a leaf. |
| `OpenError.empty_choice` | `open_children` was given no nodes. |
| `OpenError.not_siblings` | They aren't all children of one group. The root is no group's child. |
| `NoWayBack` | `go_back` has nowhere to go. |

A layout keeps the cuts and the tree's shape for each step back, but not the tiles. Opening a small
part still weighs the whole tree, as a reuse does.

## The demo
demo/main.stet reads lines of a weight and a path, and draws them as SVG.

    stet build demo/main.stet -o tmp/demo
    tmp/demo < demo/budget.txt > tmp/budget.svg
    tmp/demo strips < demo/budget.txt > tmp/strips.svg

## What's proved
These hold for every layout, fresh, reused or opened, with any options. In a fresh layout the whole
tree is open, and an open choice counts as a group of only those children.
- Each pixel of a group's content area is in exactly one of that group's tiles, and none of them
  reaches outside it. With no padding, a group's header and content area make up its whole tile.
- The first tile is what's open, and fills `bounds`. Every other is in a group that comes before it,
  and has no node from outside the open part.
- Each leaf of the open part with a positive weight has exactly one tile of its own or is in exactly
  one remainder, and never both.
- Tiles nest as the tree's nodes do. Each has the right `depth`, and its `weight` is the total of
  the leaves that it stands for, which is never 0.
- A group gets its padding, and then the header that the options ask for, exactly when there's room.
  That means the content area keeps `min_side` pixels each way, and is no shorter than the header.
- At a depth that's in `header_heights_by_depth`, a header has exactly that height, and there's none
  if that's 0. Only deeper groups follow `header_height` and `header_min_width`.
- Every tile but the first or a remainder is at least `min_side` pixels each way. Every tile has at
  least one pixel, unless `bounds` has none.
- Among siblings, size is shown as area. A group is cut a row at a time, and a child's own tile is
  within a pixel each way of its share of the space that the earlier rows left.
- Rounding doesn't add up. The space that's left after each row, which in the end is the remainder,
  has its share of the whole content area, give or take a line of pixels along the longest row so
  far.
- In squarified tiles, a child is gathered only if its share of the space that's left is no more
  than a band `min_side` thick along that space's longer side. That can be a lot: 87x87 pixels of a
  1920x1080 screen, or all of a space that's only `min_side` thick. In strips, this limit isn't
  proved for the children that come after the last strip, which could be all of them.
- In strips, a later child's tile is further along the same strip, or in a lower one.
- `tile_at` finds the last tile that holds the pixel, and none that holds it is deeper. It finds
  none only if no tile holds it.
- `tile_of` finds a tile exactly when the node was in the open part, or was its group, and had
  weight there. That's the node's own tile, or a remainder that holds it.

These hold for every group or choice that's cut fresh, including by a reuse or an opening:
- In strips, if the children that have weight can all be put in order into full-width strips that
  fit the content area, none is gathered.
- In squarified tiles, a remainder lists its children from heaviest to lightest, and no row of the
  heaviest fits along its top or its left side.

Reused cuts, and the rows that a reuse adds after them, are only held to the allowance.

These hold for `reuse`, where the nth node added to one tree counts as the nth of the other:
- It fails exactly when a node of the last layout's tree is missing or has another parent.
- It keeps the same part open, and the same way back.
- A group's own remainder outweighs the one that a fresh layout would give it, in the same content
  area, by no more than the allowance.
- A group is in `recut` exactly when it has a tile and its old cuts would have broken that limit. It
  then has the fresh tiles and rows.
- With an allowance of 100, `recut` is empty, as it is in a fresh layout. A group that's divided for
  the first time is never in it.
- Every group that isn't in `recut` is tiled by its old cuts. It keeps its rows and the order of the
  children in them, even while it's out of sight.
- Two siblings never swap, through any number of reuses that don't have their group in `recut`. If
  both have tiles before and after, one stays above the other, or stays to its left.

These hold for opening and going back:
- An opening is refused exactly when a reuse would be, or when it's given anything but a group, or
  one or more children of one group. Otherwise it opens just what was named.
- It keeps or replaces each group's cuts by the same rule as a reuse. A choice is cut anew, and its
  group keeps its own cuts and isn't in `recut`. With `afresh`, every group is cut anew, and `recut`
  is empty.
- After an opening and any reuses, `go_back` gives exactly what reusing the earlier layout would, or
  is refused if that would be. From there, you can go back to wherever that layout could.

`add_leaf`, `add_group` and `set_weight` are proved to make just the change that's asked for. They
refuse a weight exactly when it's negative or the total wouldn't fit, and then nothing changes.

The proofs are about calls that return. The code is generic, and is proved for a `Tree<Int>`. A
layout never looks at the items.

## What's only tested
- That reusing cuts moves no tile and lists no group if nothing has changed. So it's also only
  tested that going back with a layout's own tree and bounds shows exactly its tiles.
- That opening afresh gives the same tiles as a fresh layout of a copy of that part.
- Which failure a refusal gives, and what `opened` and `can_go_back` say.
- That `recut` lists each group once, in the order of their tiles.
- That tiles are nearly square. The squarified ones are compared with a plain version of the
  published method, and in a fresh layout go from heaviest to lightest, with ties in order. Strips
  that were chosen so as to show every child have only examples.
- That the limit on a gathered child's share holds after the last strip too.
- That a group has at most one remainder, which comes last, and that strips are listed in `tiles` in
  reading order.
- That `Rect.contains` is right. The proofs about pixels take its word for what a tile holds.
- That `Tree.of` copies your tree faithfully, with a group for each node that you call one, and that
  the calls which read a tree are right.
- That a layout always finishes without a panic, on trees up to a million nodes wide or deep.

Adding a child to a leaf, or setting a group's weight, is checked at run time and panics. A `Node`
is only meaningful in the tree that it came from, and that isn't checked.
