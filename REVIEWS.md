# Reviews

## 2027-01-07, at f66e138
One bug was found. No proved rule was seen to fail.

### Bug: strips can gather every child, though all of them have room
**Input.** Ten leaves of weight 1 in the root, laid out fresh in 400x116 with
`Options { tiling: :strips, min_side: 44 }`. The content area is 400x100.

**Right answer.** Tiles for the leaves, such as two strips of five, each 80x50. SPEC.md gathers only
what's too small to see, and README.md lists as tested that a child gets a tile when there's room
for one. Each leaf is worth 63x63 pixels. The program gives just those two strips if it lays the tree
out in 400x176 and reuses that in 400x116, and squarified tiles show all ten at 80x50.

**What it did.** No leaf has a tile, and the whole content area is one remainder. Reusing it, or
opening the remainder afresh, gives the same blank picture. NOTES.md lets a row make a child too
thin, as with a small one between large ones. But these are all equal, and more of them fit where
fewer don't:

| Bounds and options, all in strips | Equal leaves | Leaves with a tile |
|-|-|-|
| 400x116, `min_side: 44` | 10, 11 or 12 | none |
| | 13 to 18 | all |
| 100x9, the other defaults | 29 to 35 | none |
| | 36 to 48 | all |
| 120x20, the other defaults | 82 | 44 |
| | 83 to 100 | all |
| 800x600, `min_side: 44` | 126 | 104 |
| | 127 to 133 | all |

Ties aren't needed: the weights 12, 10, 11, 9, 10, 12, 10, 9, 11, 10, 10 are all gathered in the
first case too. Of 69,696 cases in which equal leaves fit as a full grid, strips showed none in 127
with the default `min_side`. Squarified tiles never did.

### For the owner to decide
README.md or NOTES.md names each of these gaps, so none is counted as a bug. Each was seen.
1. **A rescan can change what's open, with no warning.** Open the choice c, d of the files b, c, d.
   Rescan with `Tree.of`, now with a new file a in front, and reuse. It's accepted, and shows b and
   c. A `Node` from another tree likewise opens whichever node has its number.
2. **The allowance adds up.** Take eight nested groups in 1200x750 strips, with no headers and a leaf
   of 1,000,000 in the last. Each has 200 leaves that grow from 0 to just under a tenth of it in all.
   A reuse hides 57% of the weight and lists no group. A fresh layout hides nothing.
3. **Children that are large enough to see get gathered.** In 1155x758 strips with no header, take
   1,217 leaves of 1, but for every 62nd at 304. Each small one is worth 11x11 pixels, and 1,159 of
   those 1,197 are gathered. Squarified tiles show them all. In those, a file worth 60x60 among
   specks leaves 1920x1080 as one remainder.
4. **The first tile can lose its listed band,** and the back button with it. With the list 30, there's
   none in 1200x59. This is the open question in NOTES.md.
5. **The way back can't be dropped,** short of a fresh layout. An app that goes up by opening the
   parent keeps every step. After 100 openings of a million nodes, that was 1.2 GB.

### What was tried
- README.md's examples, from another project by `stet add`.
- 60,000 random walks of reusing, opening and going back, with weights, bounds and options up to the
  largest Int. None panicked, lost area, had a wrong band, moved when nothing had changed, or went
  back to other tiles.
- 36,000 flat trees, with ties and sorted weights, again with the weights scaled, the bounds moved
  and weightless leaves put in. No tile changed.
- Nine more shapes of a million nodes, in seven bounds. The slowest layout took 1.2 s. `tile_at` took
  up to 0.4 ms, or 7 ms with 100 very deep chains, where README.md gives half a second and some
  microseconds for its own shapes.
- The demo, on empty input, CR LF, a byte order mark, markup, bad UTF-8, repeated paths, a total
  that's too large, its own output, a million lines, and a path a million deep.
