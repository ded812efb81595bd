# Reviews

## 2027-01-07, at f66e138
One bug was found. No proved rule was seen to fail.

### Bug: strips can gather every child, though all of them have room
**Input.** Ten leaves of weight 1 in the root, laid out fresh in 400x116 with
`Options { tiling: :strips, min_side: 44 }`. The content area is 400x100.

**Right answer.** Tiles for the leaves, such as two strips of five, each 80x50. SPEC.md gathers only
what's too small to see, and README.md lists as tested that a child gets a tile when there's room
for one. Each leaf is worth 63x63 pixels. The program gives just those two strips if it lays the tree
out in 400x176 and reuses that in 400x116, and squarified tiles show all ten at 80x50.

**What it did.** No leaf has a tile, and the whole content area is one remainder. Reusing it, or
opening the remainder afresh, gives the same blank picture. NOTES.md lets a row make a child too
thin, as with a small one between large ones. But these are all equal, and more of them fit where
fewer don't:

| Bounds and options, all in strips | Equal leaves | Leaves with a tile |
|-|-|-|
| 400x116, `min_side: 44` | 10, 11 or 12 | none |
| | 13 to 18 | all |
| 100x9, the other defaults | 29 to 35 | none |
| | 36 to 48 | all |
| 120x20, the other defaults | 82 | 44 |
| | 83 to 100 | all |
| 800x600, `min_side: 44` | 126 | 104 |
| | 127 to 133 | all |

Ties aren't needed: the weights 12, 10, 11, 9, 10, 12, 10, 9, 11, 10, 10 are all gathered in the
first case too. Of 69,696 cases in which equal leaves fit as a full grid, strips showed none in 127
with the default `min_side`. Squarified tiles never did.

### For the owner to decide
README.md or NOTES.md names each of these gaps, so none is counted as a bug. Each was seen.
1. **A rescan can change what's open, with no warning.** Open the choice c, d of the files b, c, d.
   Rescan with `Tree.of`, now with a new file a in front, and reuse. It's accepted, and shows b and
   c. A `Node` from another tree likewise opens whichever node has its number.
2. **The allowance adds up.** Take eight nested groups in 1200x750 strips, with no headers and a leaf
   of 1,000,000 in the last. Each has 200 leaves that grow from 0 to just under a tenth of it in all.
   A reuse hides 57% of the weight and lists no group. A fresh layout hides nothing.
3. **Children that are large enough to see get gathered.** In 1155x758 strips with no header, take
   1,217 leaves of 1, but for every 62nd at 304. Each small one is worth 11x11 pixels, and 1,159 of
   those 1,197 are gathered. Squarified tiles show them all. In those, a file worth 60x60 among
   specks leaves 1920x1080 as one remainder.
4. **The first tile can lose its listed band,** and the back button with it. With the list 30, there's
   none in 1200x59. This is the open question in NOTES.md.
5. **The way back can't be dropped,** short of a fresh layout. An app that goes up by opening the
   parent keeps every step. After 100 openings of a million nodes, that was 1.2 GB.

### What was tried
- README.md's examples, from another project by `stet add`.
- 60,000 random walks of reusing, opening and going back, with weights, bounds and options up to the
  largest Int. None panicked, lost area, had a wrong band, moved when nothing had changed, or went
  back to other tiles.
- 36,000 flat trees, with ties and sorted weights, again with the weights scaled, the bounds moved
  and weightless leaves put in. No tile changed.
- Nine more shapes of a million nodes, in seven bounds. The slowest layout took 1.2 s. `tile_at` took
  up to 0.4 ms, or 7 ms with 100 very deep chains, where README.md gives half a second and some
  microseconds for its own shapes.
- The demo, on empty input, CR LF, a byte order mark, markup, bad UTF-8, repeated paths, a total
  that's too large, its own output, a million lines, and a path a million deep.

## 2027-01-07, at db12480
This second review looked where the first didn't. One more bug was found, and the first is still
there. No proved rule was seen to fail.

### Bug: strips gather a first child into a remainder that's as large as its own tile would be
**Input.** Two leaves in the root, of weights 1 and 9 in that order, laid out fresh in 390x860 with
`Options { tiling: :strips, min_side: 44 }`. The content area is 390x844.

**Right answer.** Two strips: 390x84 at 0,16 for the first leaf, and 390x760 at 0,100 for the second.
SPEC.md and README.md gather only what's too small to see, and 390x84 is well over `min_side`. The
program gives just those tiles if it lays out the weights 1, 1 and reuses that for 1, 9. Both leaves
also get tiles in the order 9, 1, and in squarified tiles.

**What it did.** The second leaf is 390x760 at 0,16. Below it is a remainder of 390x84 that holds the
first leaf alone, and a reuse leaves it so. NOTES.md lets a row make a child too thin, as with a
small one between large ones. But here gathering gains nothing: the picture has the same two
rectangles, and the first child has lost its tile and its place in the order.

It happens with the default `min_side` too, as with the weights 1, 99 in the same bounds. Unlike the
first review's bug, it needs only two children, and shows most in tall bounds. These are random
groups of 2 to 6 leaves that all fit as strips, in order. Squarified tiles never did it to them.

| Content area | `min_side` | Groups | With a lone child in a remainder that's large enough to be its tile |
|-|-|-|-|
| 390x844 | 44 | 8,401 | 561 |
| 390x844 | 4 | 18,885 | 526 |
| 1200x734 | 4 | 19,954 | 131 |

### For the owner to decide
README.md or NOTES.md names each of these gaps, so none is counted as a bug. Each was seen, and none
is in the first review's list.
1. **Reused cuts can leave every tile thin, for good.** In 1200x750, 100 equal leaves are about 95x95
   when fresh. Nothing is gathered in the cases below, so the allowance never mends them.
   - Put them in a group beside a leaf of 10,000, and open it as README.md's `click` does. In either
     tiling, they're about 1200x7.
   - Reuse their layout in 1200x40, and then in 1200x750 again, as when a window is dragged. They
     stay 24x367, or 12x734 in strips.
   - Add them one at a time with a reuse after each, as a running scan would. The median tile is 45
     times as long as it's wide, or 61 times in strips.
2. **An empty folder can't get its first file.** `Tree.of` makes it a leaf, so `add_leaf` on it
   panics. A new `Tree.of` that has the file is refused by `reuse` if a later folder has files. Only
   a tree that's built by `add_group` avoids this.
3. **Squarified tiles can gather most of a nearly full group.** With `min_side: 44`, 227 equal leaves
   in 800x600 would fit as 18 by 13, and 162 of them are gathered. So are 13 of 25 in 276x236, which
   would fit as 5 by 5.
4. **A click can lead nowhere.** 100,000 equal leaves in 1200x750 are one remainder, and opening it
   gives the same blank picture, even afresh.

### What was tried
- Groups of 2 to 6 leaves in seven bounds and both tilings, 560,000 layouts in all, against a search
  for ordered strips that show every child.
- Equal leaves from 70% to 100% of what the bounds can hold, and 34,477 squarified cases that fit as
  a full grid.
- Layouts with a history: grown a leaf at a time, shrunk and restored, begun with no pixels, and
  opened from a thin tile. Passing through 0x0 moved no tile.
- A caller that's built as JavaScript and as Wasm. 5,000 random walks, with weights up to 2^53 and
  sides up to 2^40, gave the same tiles as the native build. Building, laying out and reusing a tree
  300,000 wide or deep took about 2 s in JavaScript.
- `Tree.of` on a caller's own nested records, a million deep, and then a million edits and a reuse.
  Each took under a quarter of a second.
- `stet release` of a program that imports the package, which passed.
- The demo, on `du`'s tabs, which it refuses, and on absolute paths, a file and a folder of one name,
  wide characters, NUL and U+FFFF. Each picture was well-formed XML.
