// Hands out a rectangle to a line of weights, one row at a time. Each row is cut from an edge of
// what's still free, and what's free at the end belongs to the weights that got no place.
//
// Any rows will do, so how they're chosen only affects how the result looks.

import ./options { MinSide }
import ./rect { Edge, Length, Rect }
import ./tree { Weight }

// The next `size` weights go side by side along this edge.
pub data Row { edge: Edge, size: Size }

pub type Space {
  pub readonly free: Rect,
  // The weight that `free` stands for: all that was passed over, and all that's still to come.
  pub readonly free_weight: Weight,
  pub readonly min_side: MinSide,
  // The place of each weight that has been in a row, or none if it was too small.
  pub readonly places: List<Rect?>,
}

pub fn Space.new(whole: Rect, total_weight: Weight, min_side: MinSide) -> Space {
  Space { free: whole, free_weight: total_weight, min_side, places: [] }
}

// Places the next weights side by side along an edge, and passes over those that would be slivers.
pub fn Space.add_row(edit self, edge: Edge, weights: [Weight]) {
  require weights.sum() <= @free_weight

  shown = without_slivers(weights, @free.breadth(edge), @min_side)
  row_weight = shown.sum()
  thickness = @thickness(edge, row_weight)
  if thickness < @min_side {
    @places.grow_by(weights.size, none)
    return
  }

  @places.append(split(@free.cut(edge, thickness), edge.other(), shown))
  @free_weight -= row_weight
}

pub fn Space.is_thick_enough(self, edge: Edge, row_weight: Weight) -> Bool {
  @thickness(edge, row_weight) >= @min_side
}

// Returns how thick a row of this weight would be. While any weight is left out of it, a line of
// pixels is too, so that a remainder can't vanish.
fn Space.thickness(self, edge: Edge, row_weight: Weight) -> Length {
  require row_weight <= @free_weight

  depth = @free.depth(edge)
  if row_weight == 0 or depth == 0 { return 0 }
  if row_weight == @free_weight { return depth }
  min(share(depth, row_weight, @free_weight), depth - 1)
}

// Returns the weights with a 0 for each that would be a sliver. The lightest are dropped first,
// since each one that goes leaves more of the row's length for the others.
pub fn without_slivers(weights: [Weight], row_length: Length, min_side: MinSide) -> List<Weight> {
  var heaviest_first = List.filled_by(weights.size, at => at)
  heaviest_first.sort_by_int(at => -weights[at])

  var shown = List<Weight>.filled(weights.size, 0), total = 0
  for at in heaviest_first {
    weight = weights[at]
    if is_sliver(weight, total + weight, row_length, min_side) { break }
    shown[at] = weight
    total += weight
  }

  shown
}

// Says whether a weight's share of a row would be too short to see.
pub fn is_sliver(
  weight: Weight,
  row_weight: Weight,
  row_length: Length,
  min_side: MinSide,
) -> Bool {
  i128(weight) * row_length < i128(min_side) * row_weight
}

// Cuts a row into a place for each positive weight. It's the running total that's rounded, so
// rounding errors don't add up along the row.
fn split(row: Rect, edge: Edge, weights: [Weight]) -> List<Rect?> {
  length = row.depth(edge)
  total = weights.sum()
  var places = List<Rect?>(), rest = row, so_far = 0
  for weight in weights {
    if weight == 0 {
      places.push(none)
    } else {
      used = length - rest.depth(edge)
      so_far += weight
      places.push(rest.cut(edge, share(length, so_far, total) - used))
    }
  }

  places
}

// Returns `part / whole` of a length, to the nearest pixel.
fn share(length: Length, part: Weight, whole: Weight) -> Length {
  require part <= whole and whole > 0

  Int((i128(length) * part + whole / 2) / whole)
}
