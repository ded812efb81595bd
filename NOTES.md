# Notes

## Rules that must always hold
1. A group's tiles cover its content area exactly. No pixel is left out, and none is used twice.
2. Nothing that has weight gets lost or counted twice. Each such leaf has its own tile, or is in
   exactly one remainder tile. An opened layout has each such leaf of the open part, and no leaf
   from outside it.
3. A group gets a title band only if its children still have room.
4. Size is shown as area. Each cut is within a pixel of what the weights ask of the space being cut,
   and rounding never adds up: what's left after a row is within a line of pixels of its share of
   the whole group.
5. A tile is big enough to see. A sliver goes into the remainder, which has at least one pixel.
6. Strips keep the children in the order that I gave them.
7. When I reuse the cuts, the rules above still hold, and tiles keep their rows and their order in
   every group that isn't listed as cut afresh.
8. Reusing the cuts never hides more of a group than a fresh cut of the same area would, beyond my
   allowance.
9. A group is cut afresh only when rule 8 needs it, and I'm always told.
10. If nothing has changed, nothing moves and nothing is listed, even just after a group was cut
    afresh.
11. Whatever I did meanwhile, going back with the tree and bounds that a layout was made from shows
    exactly its tiles.
12. The tile found for a pixel is the last one drawn over it.
13. A band at a listed depth has exactly the height that I listed.
14. If ordered strips that fit could show all of a group's children, a fresh cut shows them all.
15. A fresh squarified cut never leaves a remainder in which another row would fit.
16. A node that I call a group can take children, even if it was empty when I copied it.

A row "fits" an area if it goes right across it, and by exact shares of that area, before any
rounding, each child in it gets `min_side` each way.

In an opened layout, these hold for the part that's open. A choice of children counts as a group of
only those children, with cuts of its own.

## Other rules that a user would notice
- Headers and padding come out of a group's own tile, so areas compare exactly only among siblings.
- A cut is at the nearest pixel, unless a row has to be rounded the other way to keep rule 4. So a
  child whose share is less than a pixel short of `min_side` may get a tile or be gathered.
- A row always leaves a line of pixels for whatever comes after it. With a `min_side` of 1, even the
  lightest children can have tiles in that line.
- The root, or the group that's open, is framed like any other group, and keeps its tile however
  small the bounds are.
- If the bounds have no pixels, the root's children are all in a remainder that has none either.
- A tree that weighs nothing has no tiles, not even the root's.
- A group has at most one remainder, which comes after its other tiles. It may hold just one child,
  and may be thinner than `min_side`.
- A remainder is one rectangle, so rows go right across, even where that gathers a child with enough
  area. In 1920x1080, a file worth 60x60 pixels is gathered if all of the others are specks.
- It's a tile's shape that makes it a sliver. A child with enough area is still gathered if its row
  would make it too thin, as happens to a small one between large ones in a strip.
- Where the squarest row is too thin, a fresh squarified cut takes the longest row that fits, along
  the shorter side if it can.
- Strips are chosen one at a time, for their shape. Only if that gathers a child, and the cut is
  fresh, are they replaced by strips that all fit. If there are none, the first ones stand, so one
  speck can cost other children their tiles. In 800x600, seven worth 40x40 get a strip above a very
  large one, but are gathered if the group has a speck too.
- When strips were replaced in that way, a child that's added later goes below the last of them, and
  not at its right end.
- A group that has no rows yet, as when its bounds had no pixels, gets a fresh cut in a reuse, and
  isn't listed for that.
- In squarified tiles, children of equal weight keep their order. When cuts are reused, that's the
  order that they had in the last layout. When a group is cut afresh, it's the tree's order again.
- Padding is a margin around a group's children, and not a gap between them, so they cover the
  content area exactly even with padding.
- Children "have room" when the content area under the header is at least `min_side` each way, and
  no shorter than the header. A header doesn't come and go with the weights inside it, so it can
  cost children their tiles. In a 32x32 group, 49 equal children all have tiles with no header, and
  are one remainder under the default one.
- "Room" means the same for a listed band. A group with no room for its listed band gets no band,
  even if an ordinary one would fit. That goes for the first tile too.
- A group that's short of room gives up its header first, and then all of its padding. One that has
  no room for padding even without a header may have room for a header alone, and then gets it.
- When cuts are reused, a tile that has become a sliver is gathered, and returns to its row if it
  grows again, unless its group has been cut afresh since. A child that had no row is placed after
  the old rows, and those new rows count when the group is judged. They're chosen for their shape
  alone, so rules 14 and 15 don't cover them.
- `reuse` matches nodes by the order in which they were added. After a rescan with `Tree.of`, a new
  file is usually refused with `ShapeChanged`. In the folder that's copied last it's accepted, and
  each file after it takes over its neighbor's place.
- An opening changes the depths of groups, and so which bands they get. They're judged in the
  content areas that those leave.
- A group that's out of sight keeps its cuts, and is judged when it comes back.
- A layout that wasn't opened says that the root is open, even if that's a leaf. Opening what's
  already open is still a step to go back from.
- Each opening of a choice cuts it anew, even if the same one is open. A choice of all of a group's
  children is still a choice, so it doesn't take in new ones.
- Opening afresh forgets the cuts outside the open part too, until I go back.
- Going back checks the tree against the earlier layout alone, so it may lack nodes added since.
- An opening checks the tree's shape first, even if it's afresh. A node that the tree doesn't have
  is refused, as not a group or not a sibling.
- A group that's gathered whole may have leaves that weigh nothing. `tree.leaves` lists them, but
  they aren't found in its remainder.
- While a choice is open, its group finds the first tile, and the group's other children find none.
