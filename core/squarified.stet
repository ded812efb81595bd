// Chooses rows by the squarified method of Bruls, Huizing and van Wijk (2000).

import ./rect { Edge }
import ./space { Row, Space, is_sliver }
import ./tree { Weight }

// Returns the next row for weights that are sorted heaviest first, or none if only slivers are
// left. A row lies along the shorter side, and grows for as long as that makes it squarer.
pub fn next_row(space: Space, waiting: [Weight]) -> Row? {
  edge: Edge = if space.free.width >= space.free.height { :left } else { :top }
  length = space.free.breadth(edge)
  var size = 0, row_weight = 0, worst = F64.infinity()
  for weight in waiting {
    grown = row_weight + weight
    if weight == 0 or is_sliver(weight, grown, length, space.min_side) { break }

    // The heaviest tile is the longest and the newest is the shortest, so one of them is the worst.
    thickness = F64(space.free.depth(edge)) * F64(grown) / F64(space.free_weight)
    longest = F64(length) * F64(waiting[0]) / F64(grown)
    shortest = F64(length) * F64(weight) / F64(grown)
    aspect = max(longest / thickness, thickness / shortest)
    if aspect > worst { break }

    size += 1
    row_weight = grown
    worst = aspect
  }

  if space.is_thick_enough(edge, row_weight) { Row { edge, size } } else { none }
}
