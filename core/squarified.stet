// Chooses rows by the squarified method of Bruls, Huizing and van Wijk (2000).

import ./proofs/room_terms { fits, no_row_fits, row_survives_rounding }
import ./proofs/shares_terms { thin_row_is_of_slivers }
import ./rect { Edge }
import ./space { Row, Space, is_too_short, is_too_thin }
import ./tree { Weight }

pub spec fn is_heaviest_first(weights: [Weight]) -> Bool {
  every at in 0..weights.size {
    every earlier in 0..at { weights[earlier] >= weights[at] }
  }
}

// Returns the next row for weights that are sorted heaviest first, or none if it would be too thin.
// A row lies along the shorter side, and grows for as long as that makes it squarer.
pub fn next_row(space: Space, waiting: [Weight]) -> Row? {
  spec free = space.as_free()
  claim if result is none and is_heaviest_first(waiting) and waiting.sum() <= space.free_weight {
    every weight in waiting { free.gives_little_area(weight, space.min_side) }
  }

  claim if result is some(row)
      and is_heaviest_first(waiting)
      and waiting.sum() <= space.free_weight {
    row.size <= waiting.size
      and space.as_free().shows_all(row.edge, waiting[..row.size], space.min_side)
  }

  edge = shorter_edge(space)
  length = space.free.breadth(edge)
  var size = 0, row_weight = 0, worst = F64.infinity()
  for at, weight in waiting {
    invariant size == at and (at == 0 or row_weight >= waiting[0])
    invariant at > 0 or (row_weight == 0 and worst == F64.infinity())
    invariant row_weight == waiting[..at].sum()
    invariant at == 0 or waiting[at - 1] * length >= space.min_side * row_weight

    grown = row_weight + weight
    if weight == 0 or is_too_short(weight, grown, length, space.min_side) { break }

    // The heaviest tile is the longest and the newest is the shortest, so one of them is the worst.
    thickness = F64(space.free.depth(edge)) * F64(grown) / F64(space.free_weight)
    longest = F64(length) * F64(waiting[0]) / F64(grown)
    shortest = F64(length) * F64(weight) / F64(grown)
    aspect = max(longest / thickness, thickness / shortest)
    if aspect > worst { break }

    size += 1
    row_weight = grown
    worst = aspect
  }

  if space.is_thick_enough(edge, row_weight) { return Row { edge, size } }

  // Either the heaviest was in a row that's too thin,
  proof thin_row_is_of_slivers(free, edge, row_weight, space.min_side)

  // or it's too short for a row even by itself.
  prove if size == 0 and waiting.first() is some(heaviest) and heaviest <= space.free_weight {
    heaviest * length <= space.min_side * space.free_weight
      and every weight in 0..=heaviest { free.gives_little_area(weight, space.min_side) }
  }

  none
}

// Returns a row that fits, along the shorter side if it can, whatever its shape.
pub fn fitting_row(space: Space, waiting: [Weight]) -> Row? {
  proved require is_heaviest_first(waiting) and waiting.sum() <= space.free_weight
  claim match result {
    some(row) => row.size <= waiting.size
      and space.as_free().shows_all(row.edge, waiting[..row.size], space.min_side)
    none => no_row_fits(space.free, waiting, space.free_weight, space.min_side)
  }

  edge = shorter_edge(space)
  fullest_row(space, waiting, edge) else fullest_row(space, waiting, edge.other())
}

// Returns the row of as many weights as leave none too short, if it fits. It's the thickest too, so
// if it doesn't, none along this edge does.
fn fullest_row(space: Space, waiting: [Weight], edge: Edge) -> Row? {
  proved require is_heaviest_first(waiting) and waiting.sum() <= space.free_weight
  claim match result {
    some(row) => row.size <= waiting.size
      and space.as_free().shows_all(row.edge, waiting[..row.size], space.min_side)
    none => every size in 0..=waiting.size {
      not fits(
        waiting[..size],
        space.free.breadth(edge),
        space.free.depth(edge),
        space.free_weight,
        space.min_side,
      )
    }
  }

  length = space.free.breadth(edge)
  depth = space.free.depth(edge)
  var size = 0, row_weight = 0
  for at, weight in waiting {
    invariant size == at and row_weight == waiting[..at].sum() and (at == 0 or row_weight > 0)
    invariant at == 0 or waiting[at - 1] * length >= space.min_side * row_weight

    if weight == 0 or is_too_short(weight, row_weight + weight, length, space.min_side) { break }
    size += 1
    row_weight += weight
  }

  if size == 0 or is_too_thin(row_weight, space.free_weight, depth, space.min_side) {
    prove every other in 0..=waiting.size {
      not fits(waiting[..other], length, depth, space.free_weight, space.min_side)
    } by {
      if other > size and waiting[size] > 0 {
        prove waiting[..other][size] == waiting[size]
        prove waiting[..other].sum() >= row_weight + waiting[size]
      } else {
        prove every later in size..other { waiting[later] == 0 }
        prove waiting[..other].sum() <= row_weight
      }
    }

    return none
  }

  proof row_survives_rounding(space.as_free(), edge, row_weight, space.min_side)
  Row { edge, size }
}

fn shorter_edge(space: Space) -> Edge {
  if space.free.width >= space.free.height { :left } else { :top }
}
