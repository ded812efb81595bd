# Notes

## Rules that must always hold
1. A group's tiles cover its content area exactly. No pixel is left out, and none is used twice.
2. Nothing that has weight gets lost or counted twice. Each such leaf has its own tile, or is in
   exactly one remainder tile.
3. A title band never crowds out what it names. A group gets one only if its children still have
   room.
4. Size is shown as area. Each cut is at the whole pixel nearest to what the weights ask for.
5. A tile is big enough to see. A sliver goes into the remainder, which has at least one pixel.
6. Strips keep the children in the order that I gave them.
7. When I reuse the cuts, tiles keep their rows and their order, and the rules above still hold. If
   nothing has changed, nothing moves.
