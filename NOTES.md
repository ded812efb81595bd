# Notes

## Rules that must always hold
1. A group's tiles cover its content area exactly. No pixel is left out, and none is used twice.
2. Nothing that has weight gets lost or counted twice. Each such leaf has its own tile, or is in
   exactly one remainder tile.
3. A group gets a title band only if its children still have room. At a listed depth, the band has
   exactly the height that I listed.
4. Size is shown as area. Each cut is within a pixel of what the weights ask of the space being cut,
   and rounding never adds up: what's left after a row is within a line of pixels of its share of
   the whole group.
5. A tile is big enough to see. A sliver goes into the remainder, which has at least one pixel.
6. Strips keep the children in the order that I gave them.
7. A fresh cut uses its room. If ordered strips that fit could show all of a group's children, it
   shows them all, and it never leaves a squarified remainder in which another row would fit.
8. When I reuse the cuts, a group keeps its rows and their order, unless that would hide more of it
   than a fresh cut of the same area would, beyond my allowance. Then, and only then, it's cut
   afresh, and I'm told. If nothing has changed, nothing moves and nothing is listed, even just
   after a group was cut afresh.
9. Whatever I did meanwhile, going back with the tree and bounds that a layout was made from shows
   exactly its tiles.
10. The tile found for a pixel is the last one drawn over it.
11. A node that I call a group can take children, even if it was empty when I copied it.

These hold for reused and opened layouts too. An opened one shows the part that's open, and no leaf
from outside it. A choice of children counts as a group of only those, with cuts of its own.
README.md says under Limits when children have room under a band, and when a row fits.

## Other rules that a user would notice
### Frames
- Headers and padding come out of a group's own tile, so areas compare exactly only among siblings.
- A group that's short of room gives up its header first, and then all of its padding. One that has
  no room for padding even without a header may have room for a header alone, and then gets it.
- A group with no room for its listed band gets no band, even if an ordinary one would fit.
- The first tile is framed like any other group, and is kept however small the bounds are. If they
  have no pixels, its children are all in a remainder that has none either.

### Rows and remainders
- A cut is at the nearest pixel, unless a row has to be rounded the other way to keep rule 4. So a
  child whose share is less than a pixel short of `min_side` may get a tile or be gathered.
- A row always leaves a line of pixels for whatever comes after it. With a `min_side` of 1, even the
  lightest children can have tiles in that line.
- A remainder may hold just one child, and may be thinner than `min_side`.
- Where the squarest row is too thin, a fresh squarified cut takes the row of the most children that
  fits, along the shorter side if it can.
- Strips are chosen one at a time, for their shape. Only if that gathers a child, and the cut is
  fresh, are they replaced by strips that all fit. A child that's added later then goes below the
  last of those, and not at its right end.

### Reusing
- A tile that has become a sliver is gathered, and returns to its row if it grows again, unless its
  group has been cut afresh since.
- A child that had no row is placed after the old rows. The new rows are chosen for their shape
  alone, and count when the group is judged.
- A group that has no rows yet, as when its bounds had no pixels, gets a fresh cut, and isn't listed
  for that.
- In squarified tiles, children of equal weight keep the order that they had in the last layout,
  even in a group with no rows. When a group is listed as cut afresh, it's the tree's order again.
- A group that's out of sight is judged when it comes back.

### Opening and finding
- An opening changes the depths of groups, and so which bands they get. They're judged in the
  content areas that those leave.
- A layout that wasn't opened says that the root is open, even if that's a leaf. Opening what's
  already open is still a step to go back from.
- Each opening of a choice cuts it anew, even if the same one is open. A choice of all of a group's
  children is still a choice, so it doesn't take in new ones.
- Opening afresh forgets the cuts outside the open part too, until I go back.
- Going back checks the tree against the earlier layout alone, so it may lack nodes added since.
- An opening checks the tree's shape first, even if it's afresh. A node that the tree doesn't have
  is refused, as not a group or not a sibling.
- A group that's gathered whole may have leaves that weigh nothing. `tree.leaves` lists them, but
  they aren't found in its remainder.
