// The terms in which claims say that size is shown as area. None of this runs.

part shares_proofs

import ../options { Tiling }
import ../rect { Edge, Rect }
import ../space { Row }
import ../strips { are_strips }

// A space that's still to be cut and the weight that it stands for, with the area and the weight
// that there were before any row.
pub spec data Free {
  x: Int,
  y: Int,
  width: Int,
  height: Int,
  weight: Int,
  whole_area: Int,
  whole_weight: Int,
}

spec fn uncut(content: Rect, weight: Int) -> Free {
  Rect { x, y, width, height } = content
  Free { x, y, width, height, weight, whole_area: width * height, whole_weight: weight }
}

// Returns the whole number that's nearest to `part / whole` of a length. A half rounds up.
pub spec fn nearest(length: Int, part: Int, whole: Int) -> Int {
  opaque

  if whole > 0 { (2 * length * part + whole) / (2 * whole) } else { 0 }
}

// Returns how thick a row of this weight should be. It leaves a line of pixels for any other
// weight.
pub spec fn Free.thickness(self, edge: Edge, row_weight: Int) -> Int {
  depth = if edge is :top { @height } else { @width }
  if row_weight <= 0 or depth <= 0 { return 0 }
  if row_weight >= @weight { depth } else { min(@rounded_thickness(edge, row_weight), depth - 1) }
}

// Returns the nearest pixel to a row's share, or the one on the other side of its share if the
// nearest would leave the rest a line away from their share of the whole.
pub spec fn Free.rounded_thickness(self, edge: Edge, row_weight: Int) -> Int {
  (length, depth) = if edge is :top { (@width, @height) } else { (@height, @width) }
  near = nearest(depth, row_weight, @weight)
  fair = @whole_area * (@weight - row_weight)
  leaves_too_much = length * (depth - near - 1) * @whole_weight > fair
  leaves_too_little = length * (depth - near + 1) * @whole_weight <= fair
  if near > 0 and near * @weight < depth * row_weight and leaves_too_much { return near + 1 }
  if near * @weight > depth * row_weight and leaves_too_little { near - 1 } else { near }
}

pub spec fn Free.without_row(self, edge: Edge, row_weight: Int) -> Free {
  thickness = @thickness(edge, row_weight)
  weight = @weight - row_weight
  match edge {
    :top => Free { ..self, y: @y + thickness, height: @height - thickness, weight }
    :left => Free { ..self, x: @x + thickness, width: @width - thickness, weight }
  }
}

// None of these weights is too short in a row along this edge, and the row is thick enough.
pub spec fn Free.shows_all(self, edge: Edge, row: [Int], min_side: Int) -> Bool {
  length = if edge is :top { @width } else { @height }
  @thickness(edge, row.sum()) >= min_side
    and every weight in row { weight == 0 or weight * length >= min_side * row.sum() }
}

// Returns the weights, with a 0 for each that has no place.
pub spec fn placed(weights: [Int], places: [Rect?]) -> [Int] {
  claim result.size == weights.size

  range_list(0, weights.size)
    .map(at => if at < places.size and places[at] is not none { weights[at] } else { 0 })
}

// The places are what comes of cutting these rows fairly, one after another, from a content area.
// The weights after the last row have none.
pub spec fn are_fair(content: Rect, weights: [Int], rows: [Row], places: [Rect?]) -> Bool {
  taken = rows.sum(row => row.size)
  taken <= places.size
    and places.size == weights.size
    and are_fair_so_far(content, weights, rows, places[..taken])
    and every at in taken..places.size { places[at] is none }
}

// The same, for just the places in the rows.
pub spec fn are_fair_so_far(content: Rect, weights: [Int], rows: [Row], places: [Rect?]) -> Bool {
  last = rows.last() else return places.is_empty()
  start = places.size - last.size
  if start < 0 or places.size > weights.size { return false }

  earlier = rows[..rows.size - 1]
  shown = placed(weights[start..places.size], places[start..])
  are_fair_so_far(content, weights, earlier, places[..start])
    and free_after(content, weights, earlier, places[..start])
      .has_fair_row(last.edge, shown, places[start..])
}

// Returns what those rows leave. It stands for every weight that has no place in them.
pub spec fn free_after(content: Rect, weights: [Int], rows: [Row], places: [Rect?]) -> Free {
  whole = uncut(content, weights.sum())
  last = rows.last() else return whole
  start = places.size - last.size
  if start < 0 or places.size > weights.size { return whole }

  shown = placed(weights[start..places.size], places[start..])
  free_after(content, weights, rows[..rows.size - 1], places[..start])
    .without_row(last.edge, shown.sum())
}

// The places lie side by side along an edge. The row is as thick as their weights ask, and each cut
// across it is where the weights so far ask.
pub spec fn Free.has_fair_row(self, edge: Edge, shown: [Int], places: [Rect?]) -> Bool {
  total = shown.sum()
  has_room = total <= @weight and (total == 0 or @thickness(edge, total) > 0)
  has_room and shown.size == places.size and every at, place in places {
    if place is some(rect) {
      shown[at] > 0 and @has_fair_place(edge, rect, shown[..at].sum(), shown[at], total)
    }
  }
}

// `before` is the weight that comes earlier in the row.
pub spec fn Free.has_fair_place(
  self,
  edge: Edge,
  rect: Rect,
  before: Int,
  weight: Int,
  row_weight: Int,
) -> Bool {
  match edge {
    :top => rect.y == @y
      and rect.height == @thickness(edge, row_weight)
      and rect.x == @x + nearest(@width, before, row_weight)
      and rect.x + rect.width == @x + nearest(@width, before + weight, row_weight)
    :left => rect.x == @x
      and rect.width == @thickness(edge, row_weight)
      and rect.y == @y + nearest(@height, before, row_weight)
      and rect.y + rect.height == @y + nearest(@height, before + weight, row_weight)
  }
}

// Rounding doesn't add up. After each row, what's left has its weight's share of the whole content
// area, give or take one line of pixels along the longest row so far.
pub spec fn keep_in_proportion(
  content: Rect,
  weights: [Int],
  rows: [Row],
  places: [Rect?],
) -> Bool {
  last = rows.last() else return true
  start = places.size - last.size
  if start < 0 or places.size > weights.size { return false }

  left = free_after(content, weights, rows, places)
  keep_in_proportion(content, weights, rows[..rows.size - 1], places[..start])
    and (
      left.width * left.height * weights.sum() - content.width * content.height * left.weight
    ).abs() <= longest_row_length(content, weights, rows, places) * weights.sum()
}

// Returns the length in pixels of the longest of these rows.
pub spec fn longest_row_length(content: Rect, weights: [Int], rows: [Row], places: [Rect?]) -> Int {
  last = rows.last() else return 0
  start = places.size - last.size
  if start < 0 or places.size > weights.size { return 0 }

  earlier = rows[..rows.size - 1]
  free = free_after(content, weights, earlier, places[..start])
  length = if last.edge is :top { free.width } else { free.height }
  max(length, longest_row_length(content, weights, earlier, places[..start]))
}

// A weight's share of this space is no more than a tile of the least thickness along its longer
// side.
pub spec fn Free.gives_little_area(self, weight: Int, min_side: Int) -> Bool {
  weight * min(@width, @height) <= min_side * @weight
}

// Each weight that has no place had little area in the space that it was offered. That leaves out
// those after the last row of strips, since strips decide where to stop in floating point.
pub spec fn hide_only_slivers(
  content: Rect,
  weights: [Int],
  rows: [Row],
  places: [Rect?],
  tiling: Tiling,
  min_side: Int,
) -> Bool {
  taken = rows.sum(row => row.size)
  if taken > places.size or places.size != weights.size { return false }

  left = free_after(content, weights, rows, places[..taken])
  pass_only_slivers(content, weights, rows, places[..taken], min_side)
    and (tiling is :strips
      or every weight in weights[taken..] { left.gives_little_area(weight, min_side) })
}

// The same, for just the places in the rows.
pub spec fn pass_only_slivers(
  content: Rect,
  weights: [Int],
  rows: [Row],
  places: [Rect?],
  min_side: Int,
) -> Bool {
  last = rows.last() else return true
  start = places.size - last.size
  if start < 0 or places.size > weights.size { return false }

  earlier = rows[..rows.size - 1]
  free = free_after(content, weights, earlier, places[..start])
  pass_only_slivers(content, weights, earlier, places[..start], min_side)
    and every at in start..places.size {
      places[at] is not none or free.gives_little_area(weights[at], min_side)
    }
}
