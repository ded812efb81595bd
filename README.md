# treemap
This Stet package divides a rectangle of whole pixels among the leaves of a weighted tree, so that
disk usage, budgets and inventories can be seen as areas. You give it a tree and a rectangle, and it
gives you a list of tiles to draw. The tiles are nearly square, or on request are strips that keep
your order. A group gets a title band, and children that are too small to see are gathered into one
remainder tile.

Three rules are [proved](#whats-proved) for every layout:
1. A group's children cover its content area exactly, and no pixel is used twice.
2. Every leaf with a positive weight has its own tile, or is in exactly one remainder tile.
3. A group gets a title band only if its children still have room.

## Laying out a tree
Add the package to your project with `stet add PATH/TO/THIS/FOLDER local/treemap`. Then describe
your tree with `Tree.of`, pass it to `Layout`, and go through the tiles.

```stet
import local/treemap { Layout, Rect, Tree }

data Entry { name: Text, bytes: Int = 0, inside: List<Entry> = [] }

fn main() {
  songs: List<Entry> = [Entry { name: "a.ogg", bytes: 4000 }, Entry { name: "b.ogg", bytes: 2000 }]
  home = Entry {
    name: "home",
    inside: [
      Entry { name: "music", inside: songs },
      Entry { name: "film.mkv", bytes: 3990 },
      Entry { name: "todo.txt", bytes: 6 },
      Entry { name: "done.txt", bytes: 4 },
    ],
  }

  // Say how to get a node's children, a leaf's weight, and what to keep of each node.
  tree = Tree.of(home, entry => entry.inside, entry => entry.bytes, entry => entry.name)
  bounds = Rect { width: 400, height: 216 }
  layout = Layout(tree, bounds)
  show(tree, layout)
}

fn show(tree: Tree<Text>, layout: Layout) {
  for tile in layout.tiles {
    label = match tile.kind {
      :leaf(node) => "{tree.item(node)}"
      :group(node, _frame) => "{tree.item(node)}/"
      :remainder(nodes) => "{nodes.size} more"
    }

    Rect { x, y, width, height } = tile.rect
    Console.print("{label}: {width}x{height} at {x},{y}")
  }
}
```

It prints:

```text
home/: 400x216 at 0,0
music/: 240x200 at 0,16
film.mkv: 160x199 at 240,16
2 more: 160x1 at 240,215
a.ogg: 160x184 at 0,32
b.ogg: 80x184 at 160,32
```

A group comes before what's in it, so draw the tiles in order. Each has a `rect`, a `weight`, a
`depth`, the position of its `parent` in `tiles`, and one of three kinds:
- `:leaf(node)` is a leaf's own tile.
- `:group(node, frame)` is a group's tile. `frame.header` is its title band, if it has one, and
  `frame.content` is the area that its children cover.
- `:remainder(nodes)` holds those of a group's children that are too small to see. Some may be
  groups, and `tree.leaves(node)` lists what's in them.

### The tree
| Call | What it does |
|-|-|
| `Tree.of(root, children, weight, item)` | Copies the shape of your own tree, however deep. A node with no children is a leaf. |
| `Tree.of(root, children, weight, item, is_group)` | The same, but a node for which `is_group` is true is a group even with no children, and isn't asked for a weight. A node with children is always a group. |
| `Tree.new(item)`, `add_group(parent, item)`, `add_leaf(parent, item, weight)` | Build a tree a node at a time. |
| `tree.set_weight(leaf, weight)` | Changes a leaf's weight. |
| `tree.root()`, and `item`, `parent`, `children`, `leaves`, `weight` and `is_leaf` of a node | Read the tree. |

A weight is an Int, so give money in cents. A negative one, or a total that doesn't fit in an Int,
fails with a `WeightError`. Whatever weighs nothing gets no tile, even the root. If your tree can
grow, pass something like `is_group: entry => entry.is_folder`, so that an empty folder can get a
file later.

### The options
To change the defaults, import `Options` too, and pass one as the third argument, as in
`Layout(tree, bounds, Options { tiling: :strips })`.

| Option | Default | Meaning |
|-|-|-|
| `tiling` | `:squarified` | Nearly square tiles, heaviest first. `:strips` keeps the children in reading order. |
| `min_side` | 4 | A child that would be narrower or shorter than this goes into the remainder. |
| `header_height` | 16 | The ordinary height of a title band, or 0 for none. The children keep at least as much. |
| `header_min_width` | 32 | A narrower group gets no ordinary title band. |
| `header_heights_by_depth` | `[]` | The heights of the title bands at depth 0, 1 and so on, with 0 for none. At these depths, the two options above don't apply. |
| `padding` | 0 | The margin around a group's children, where there's room for it. It isn't a gap between them. |
| `allowance` | 10 | How much more of a group reused cuts may gather than a fresh cut would, as a percentage of its weight, from 0 to 100. |

With `header_heights_by_depth: [30, 20]`, the first tile has a band of 30, whatever is open. The
groups just inside it have bands of 20, and deeper ones have the ordinary band, or none if
`header_height` is 0.

## Reusing a layout when weights change
`layout.reuse(tree, bounds)` makes a new layout with the same options and the same cuts, so that
tiles change size and don't jump around. The weights and the bounds may differ, and nodes may have
been added. It fails with `ShapeChanged` unless the tree has its old nodes in their old places. Add
these lines to the end of `main`:

```stet
  // The film is now the largest, but it stays on the right.
  var changed = copy tree
  changed.set_weight(changed.children(changed.root())[1], 9000)
  show(changed, layout.reuse(changed, bounds))
```

They print:

```text
home/: 400x216 at 0,0
music/: 160x200 at 0,16
film.mkv: 240x199 at 160,16
2 more: 240x1 at 160,215
a.ogg: 107x184 at 0,32
b.ogg: 53x184 at 107,32
```

Reused cuts keep tiles in place at the cost of their shapes, and a tile that gets too thin is
gathered however much it weighs. So `reuse` judges each group that has a tile, from the root down.
If its old cuts would put more weight in its own remainder than a fresh cut of its content area
would, by over the allowance, it's cut afresh and keeps the new cuts. The groups inside it keep
their own, and are judged in turn.

`layout.recut` lists the groups that were cut afresh, in the order of their tiles. To animate a
change, fade those and slide the rest.

## Opening a part and going back
You can open a group or a remainder to look closer. This function opens what's under the mouse:

```stet
fn click(layout: Layout, tree: Tree<Text>, bounds: Rect, x: Int, y: Int) -> Layout {
  at = layout.tile_at(x, y) else return layout
  match layout.tiles[at].kind {
    :leaf(_) => layout
    :group(group, _frame) => layout.open_group(tree, group, bounds)
    :remainder(nodes) => layout.open_children(tree, nodes, bounds)
  }
}
```

**This `click` keeps the cuts, so a narrow folder can open as very thin tiles.** In 1200x750, a
folder of 100 equal files that was a hundredth of the picture opens as tiles of about 1200x7. Pass
`afresh: true` to either call to forget all cuts and get a fresh layout of that part alone, in which
those tiles are about 95x95.

To try it, add the function to the program, and these lines to the end of `main`:

```stet
  // This is the title band of "music", which then fills the bounds.
  closer = click(layout, tree, bounds, 10, 20)
  show(tree, closer)
```

They print:

```text
music/: 400x216 at 0,0
a.ogg: 267x200 at 0,16
b.ogg: 133x200 at 267,16
```

| Call | What it does |
|-|-|
| `layout.open_group(tree, group, bounds)` | Makes a layout of any group alone, in sight or not. Its first tile is that group, at depth 0. |
| `layout.open_children(tree, children, bounds)` | The same for a choice of one group's children, named in any order. The first tile is their group, and weighs just what they do. |
| `layout.go_back(tree, bounds)` | Gives just what reusing the layout that this was opened from would. Cuts made since are forgotten. |
| `layout.can_go_back()` | Says whether there's such a layout. |
| `layout.opened()` | Gives the `group` that's open, which at first is the root, and the `choice` of its children, if there is one. |
| `layout.tile_at(x, y)` | Gives the position in `tiles` of the deepest tile that holds a pixel, or none. A header or padding belongs to its group. |
| `layout.tile_of(node)` | Gives the position of a node's own tile, or else of the remainder that holds it, however deep. There's none if it's outside what's open, or weighed nothing or didn't exist when the layout was made. |

Unless it's afresh, an opening is a reuse, so groups keep their cuts, are judged in their new areas,
and may be listed in `recut`.

`reuse` keeps the same part open, and has no tiles while that weighs nothing. A choice stays the
same children, and is cut like a new group of only those. From then on it's judged by its own weight
and listed as its group, whose own cuts are left alone.

| Failure | When |
|-|-|
| `ShapeChanged` | `reuse` would refuse the tree. For `go_back`, that's the earlier layout's `reuse`. |
| `OpenError.not_a_group` | `open_group` was given a leaf. |
| `OpenError.empty_choice` | `open_children` was given no nodes. |
| `OpenError.not_siblings` | They aren't all children of one group. The root is no group's child. |
| `NoWayBack` | `go_back` has nowhere to go. |

## Limits
**A child that's large enough to see may still be gathered.** Tiles are cut in rows, and it's a
tile's shape that makes it too small, as happens to a small child between large ones in a strip. A
row *fits* an area if it goes right across it, and by exact shares of that area, each child in it
gets `min_side` each way.
- A fresh cut in strips gathers nothing if all of the children that have weight can be put in order
  into strips that fit. If they can't, one speck can cost others their tiles. In 800x600, seven
  children worth 40x40 get a strip above a very large one, but are gathered if there's a speck too.
- A fresh squarified cut leaves a remainder only if no row of its heaviest children fits along its
  top or its left side. Earlier rows aren't chosen again, so some other arrangement might show more.
  In 1920x1080, a file worth 60x60 pixels is gathered if all of the others are specks.
- A title band doesn't come and go with the weights inside it. In a 32x32 group, 49 equal children
  all have tiles with no band, and are one remainder under the default one.

**A title band needs room, and is never made shorter to fit.** The children have to keep at least
its height, and `min_side` each way. So a listed band of 30 needs a tile at least 60 high, plus its
padding. In a shorter one `frame.header` is none, even in the first tile, so don't rely on that band
to hold a back button.

**Reused cuts can leave tiles thin for good.** A tile that's thin but not gathered is left so. If
100 equal leaves in 1200x750 are reused in 1200x40, and then in 1200x750 again, they stay about
24x367. Adding leaves one reuse at a time makes thin tiles too. A fresh layout mends them.

**The allowance adds up from level to level.** Each group can hide that much more than a fresh cut,
so eight nested groups can hide over half of the weight with none of them cut afresh. With an
allowance of 100, no group is ever cut afresh, and a whole one can be hidden.

**A node is known by the order in which it was added, and not by its item.** So `reuse` suits the
same tree after `set_weight`, `add_leaf` or `add_group`, or a new `Tree.of` of the same nodes in the
same order. After a rescan, a new file is usually refused with `ShapeChanged`. But in the folder
that's copied last it's accepted, and each file after it takes over its neighbor's place. That can
change what's open, with no warning. A `Node` from another tree isn't caught either, and stands for
whichever node has its number.

**Adding a child to a leaf panics, and so does setting a group's weight.** Without `is_group`, an
empty folder is copied as a leaf.

**A remainder that fills the picture can open to the same picture,** even afresh. Open a part of it
instead, such as `nodes.first_items(100)`.

**The way back can't be dropped, short of a fresh layout.** Each step back keeps the cuts and the
tree's shape, though not the tiles. After 100 openings of a million nodes, that's about 1 GB. So go
up with `go_back` where you can, and not by opening the parent.

**A large tree takes time.** These times are for a million nodes, and vary with the machine.
- A layout takes up to about 0.6 seconds for the shapes in test/large.stet, and the slowest that has
  been seen took 1.2. Opening a small part still weighs the whole tree, as a reuse does.
- With a million tiles, `tile_at` took 5 to 30 microseconds in a flat tree, and 5 to 55 in a nested
  one, for which about 90 has also been measured. In a very deep tree with title bands, such as 100
  chains of 10,000 groups, it took up to 10 milliseconds.

## What's proved
The compiler proves these for every layout, fresh, reused or opened, with any options. In a fresh
layout the whole tree is open, and an open choice counts as a group of only those children. The
proofs are about calls that return. The code is generic, and is proved for a `Tree<Int>`, but a
layout never looks at the items.

### The three main rules
1. Each pixel of a group's content area is in exactly one of that group's tiles, and none of them
   reaches outside it. With no padding, a group's header and content area make up its whole tile.
2. Each leaf of the open part with a positive weight has exactly one tile of its own or is in
   exactly one remainder, and never both.
3. A group gets its padding, and then the header that the options ask for, exactly when there's
   room. That means the content area keeps `min_side` pixels each way, and is no shorter than the
   header.

### The tiles
- The first tile is what's open, and fills `bounds`. Every other is in a group that comes before it,
  and has no node from outside the open part.
- Tiles nest as the tree's nodes do. Each has the right `depth`, and its `weight` is the total of
  the leaves that it stands for, which is never 0.
- At a depth that's in `header_heights_by_depth`, a header has exactly that height, and there's none
  if that's 0. Only deeper groups follow `header_height` and `header_min_width`.
- Every tile but the first or a remainder is at least `min_side` pixels each way. Every tile has at
  least one pixel, unless `bounds` has none.
- In strips, a later child's tile is further along the same strip, or in a lower one.
- `tile_at` finds the last tile that holds the pixel, and none that holds it is deeper. It finds
  none only if no tile holds it.
- `tile_of` finds a tile exactly when the node was in the open part, or was its group, and had
  weight there. That's the node's own tile, or a remainder that holds it.

### Size as area, and what's gathered
- Among siblings, size is shown as area. A group is cut a row at a time, and a child's own tile is
  within a pixel each way of its share of the space that the earlier rows left.
- Rounding doesn't add up. The space that's left after each row, which in the end is the remainder,
  has its share of the whole content area, give or take a line of pixels along the longest row so
  far.
- In squarified tiles, a child is gathered only if its share of the space that's left is no more
  than a band `min_side` thick along that space's longer side. That can be a lot: 87x87 pixels of a
  1920x1080 screen, or all of a space that's only `min_side` thick. In strips, this limit isn't
  proved for the children that come after the last strip, which could be all of them.

These hold for every group or choice that's cut fresh, including by a reuse or an opening:
- In strips, if the children that have weight can all be put in order into full-width strips that
  fit the content area, none is gathered.
- In squarified tiles, a remainder lists its children from heaviest to lightest, and no row of the
  heaviest fits along its top or its left side.

Reused cuts, and the rows that a reuse adds after them, are only held to the allowance.

### Reusing
Here the nth node added to one tree counts as the nth of the other.
- A reuse fails exactly when a node of the last layout's tree is missing or has another parent.
- It keeps the same part open, and the same way back.
- A group's own remainder outweighs the one that a fresh layout would give it, in the same content
  area, by no more than the allowance.
- A group is in `recut` exactly when it has a tile and its old cuts would have broken that limit. It
  then has the fresh tiles and rows.
- With an allowance of 100, `recut` is empty, as it is in a fresh layout. A group that's divided for
  the first time is never in it.
- Every group that isn't in `recut` is tiled by its old cuts. It keeps its rows and the order of the
  children in them, even while it's out of sight.
- Two siblings never swap, through any number of reuses that don't have their group in `recut`. If
  both have tiles before and after, one stays above the other, or stays to its left.

### Opening and going back
- An opening is refused exactly when a reuse would be, or when it's given anything but a group, or
  one or more children of one group. Otherwise it opens just what was named.
- It keeps or replaces each group's cuts by the same rule as a reuse. A choice is cut anew, and its
  group keeps its own cuts and isn't in `recut`. With `afresh`, every group is cut anew, and `recut`
  is empty.
- After an opening and any reuses, `go_back` gives exactly what reusing the earlier layout would, or
  is refused if that would be. From there, you can go back to wherever that layout could.

### Changing a tree
`add_leaf`, `add_group` and `set_weight` are proved to make just the change that's asked for. They
refuse a weight exactly when it's negative or the total wouldn't fit, and then nothing changes.

## What's only tested
Tests check each of these, but no proof does.
- Reusing cuts moves no tile and lists no group if nothing has changed. So it's also only tested
  that going back with a layout's own tree and bounds shows exactly its tiles.
- Opening afresh gives the same tiles as a fresh layout of a copy of that part.
- Each refusal gives the right failure and message, and `opened` and `can_go_back` answer rightly.
- `recut` lists each group once, in the order of their tiles.
- Tiles are nearly square. The squarified ones are compared with a plain version of the published
  method, and in a fresh layout go from heaviest to lightest, with ties in order. Strips that were
  chosen so as to show every child have only examples.
- The limit on a gathered child's share holds after the last strip too.
- A group has at most one remainder, which comes last, and strips are listed in `tiles` in reading
  order.
- `Rect.contains` is right. The proofs about pixels take its word for what a tile holds.
- `Tree.of` copies your tree faithfully, with a group for each node that you call one, and the calls
  that read a tree are right.
- A layout always finishes without a panic, on trees up to a million nodes wide or deep.

## The demo
demo/main.stet reads lines of a weight, a space and a path, and draws them as SVG. It refuses a tab
in place of the space, so the output of `du` has to be converted first.

    stet build demo/main.stet -o tmp/demo
    tmp/demo < demo/budget.txt > tmp/budget.svg
    tmp/demo strips < demo/budget.txt > tmp/strips.svg

## The code
A layout goes down through these files in core/:
1. layout.stet and navigation.stet have the public calls, and view.stet has what they remember.
2. draft.stet divides each group in turn, and judging.stet decides whether it keeps its cuts.
3. cuts.stet puts a group's children in order, and interior.stet makes their tiles.
4. division.stet follows the old rows and adds new ones. It's there that a fresh cut differs.
5. squarified.stet, strips.stet and strip_search.stet choose rows, and space.stet cuts them.

Nothing in core/proofs/ runs. The top of core/proofs/layout_proofs.stet says which claim states each
rule, and NOTES.md has the rules.
