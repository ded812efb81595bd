// Hands out a rectangle to a line of weights, one row at a time. Each row is cut from an edge of
// what's still free, and what's free at the end belongs to the weights that got no place.
//
// Any rows cover the rectangle exactly and keep areas in proportion. But the choice of rows decides
// the shapes of the places, and so which weights are too small to see and get none.

import ./options { MinSide }
import ./proofs/shares_terms { Free, nearest, placed, thin_row_is_of_slivers }
import ./rect { Edge, Length, Rect }
import ./tree { Weight }

// The next `size` weights go side by side along this edge.
pub data Row { edge: Edge, size: Size }

pub type Space {
  pub readonly free: Rect,
  // The weight that `free` stands for: all that was passed over, and all that's still to come.
  pub readonly free_weight: Weight,
  pub readonly min_side: MinSide,
  // The place of each weight that has been in a row, or none if it was too small.
  pub readonly places: List<Rect?>,
  pub readonly whole: Rect,
  pub readonly whole_weight: Weight,
}
  // Each pixel of the whole is either free or in one place.
  claim every x: Int, y: Int {
    times_covered(@places, x, y) + Int(@free.contains(x, y)) == Int(@whole.contains(x, y))
  }
  // There are free pixels exactly as long as there's weight for them to show.
  claim @free.is_empty() == (@free_weight == 0 or @whole.is_empty())
  claim all_visible(@places, @min_side)
  claim @whole_weight > 0 and @free_weight <= @whole_weight

pub spec fn times_covered(places: [Rect?], x: Int, y: Int) -> Int {
  places.count(place => place is some(rect) and rect.contains(x, y))
}

pub spec fn all_visible(places: [Rect?], min_side: Int) -> Bool {
  every place in places {
    if place is some(rect) { min(rect.width, rect.height) >= min_side }
  }
}

pub spec fn Space.as_free(self) -> Free {
  Free {
    x: @free.x,
    y: @free.y,
    width: @free.width,
    height: @free.height,
    weight: @free_weight,
    whole_area: @whole.width * @whole.height,
    whole_weight: @whole_weight,
  }
}

pub fn Space.new(whole: Rect, whole_weight: Weight, min_side: MinSide) -> Space {
  proved require whole_weight > 0

  Space { whole, whole_weight, free: whole, free_weight: whole_weight, min_side, places: [] }
}

// Places the next weights side by side along an edge, and passes over those that would be slivers.
pub fn Space.add_row(edit self, edge: Edge, weights: [Weight]) {
  proved require weights.sum() <= @free_weight
  spec start = old @places.size
  spec before = (old self).as_free()

  claim before.has_fair_row(edge, placed(weights, @places[start..]), @places[start..])
  claim @as_free() == before.without_row(edge, placed(weights, @places[start..]).sum())
  claim every at, weight in weights {
    @places[start + at] is not none or before.gives_little_area(weight, @min_side)
  }

  claim if before.shows_all(edge, weights, @min_side) {
    placed(weights, @places[start..]) == weights
  }

  claim @places.size == start + weights.size and @places[..start] == old @places
  claim every at, weight in weights { weight > 0 or @places[start + at] is none }
  claim @free_weight >= old @free_weight - weights.sum()
  claim (@free_weight == old @free_weight - weights.sum())
    == every at, weight in weights { weight == 0 or @places[start + at] is not none }
  claim identical(@whole, old @whole)
    and @whole_weight == old @whole_weight
    and @min_side == old @min_side

  shown = without_slivers(weights, @free.breadth(edge), @min_side)
  prove if before.shows_all(edge, weights, @min_side) { shown == weights }
  row_weight = shown.sum()
  thickness = @thickness(edge, row_weight)
  prove @min_side * weights.sum() <= @min_side * @free_weight

  if thickness < @min_side {
    proof thin_row_is_of_slivers(before, edge, row_weight, @min_side)
    @places.grow_by(weights.size, none)
    prove every each in placed(weights, @places[start..]) { each == 0 }
    return
  }

  row = @free.cut(edge, thickness)
  places = split(row, edge.other(), shown)
  prove all_visible(places, @min_side)
  prove placed(weights, places) == shown
  @places.append(places)
  @free_weight -= row_weight
}

pub fn Space.is_thick_enough(self, edge: Edge, row_weight: Weight) -> Bool {
  @thickness(edge, row_weight) >= @min_side
}

// Returns how thick a row of this weight would be. While any weight is left out of it, a line of
// pixels is too, so that a remainder can't vanish.
fn Space.thickness(self, edge: Edge, row_weight: Weight) -> Length {
  require row_weight <= @free_weight
  claim result == @as_free().thickness(edge, row_weight)

  depth = @free.depth(edge)
  if row_weight == 0 or depth == 0 { return 0 }
  if row_weight == @free_weight { return depth }
  min(@rounded_thickness(edge, row_weight), depth - 1)
}

// Rounds a row's share of the depth to the nearest pixel. Many rows could all round the same way
// and distort whatever comes after them, so a row is rounded the other way if it would leave the
// rest a whole line of pixels from their share of the whole. A row that rounds to nothing stays so.
fn Space.rounded_thickness(self, edge: Edge, row_weight: Weight) -> Int {
  claim result == @as_free().rounded_thickness(edge, row_weight)

  depth = @free.depth(edge)
  thickness = share(depth, row_weight, @free_weight)
  if thickness == 0 { return 0 }

  line = @free.breadth(edge)
  surplus = i128(line) * (depth - thickness) - @fair_area(@free_weight - row_weight)
  rounding = i128(thickness) * @free_weight - i128(depth) * row_weight
  spec fair = @whole.width * @whole.height * (@free_weight - row_weight)
  prove (surplus > line) == (line * (depth - thickness - 1) * @whole_weight > fair)
  prove (surplus <= -line) == (line * (depth - thickness + 1) * @whole_weight <= fair)
  if rounding < 0 and surplus > line { return thickness + 1 }
  if rounding > 0 and surplus <= -line { return thickness - 1 }
  thickness
}

// Returns how many of the whole's pixels a weight stands for, rounded down.
fn Space.fair_area(self, weight: Weight) -> i128 {
  (i128(@whole.width) * @whole.height).mul_div(weight, @whole_weight, :floor)
    else panic("no weight is more than the whole's")
}

// Returns the weights with a 0 for each that would be too short. The lightest are dropped first,
// since each one that goes leaves more of the row's length for the others.
pub fn without_slivers(weights: [Weight], row_length: Length, min_side: MinSide) -> List<Weight> {
  claim result.size == weights.size and result.sum() <= weights.sum()
  claim every at, weight in result { weight == 0 or weight == weights[at] }
  claim every weight in result {
    weight == 0 or weight * row_length >= min_side * result.sum()
  }

  claim every at, weight in weights {
    result[at] == weight or weight * row_length < min_side * weights.sum()
  }

  // Most rows lose none, and needn't be sorted.
  row_weight = weights.sum()
  if weights.all(
    weight => weight == 0 or not is_too_short(weight, row_weight, row_length, min_side)
  ) {
    return copy weights
  }

  var heaviest_first = List.filled_by(weights.size, at => at)
  heaviest_first.sort_by_int(at => -weights[at])

  var shown = List<Weight>.filled(weights.size, 0), total = 0
  for done, at in heaviest_first {
    invariant every each in shown {
      each == 0 or every later in heaviest_first[done..] { weights[later] <= each }
    }

    // Those that were kept are no lighter than the newest, so if it's long enough, they still are.
    invariant every each in shown { each == 0 or each * row_length >= min_side * total }
    invariant shown.sum() <= total
    invariant total == heaviest_first[..done].sum(each => weights[each])
    invariant every kept in heaviest_first[..done] { shown[kept] == weights[kept] }

    weight = weights[at]
    if is_too_short(weight, total + weight, row_length, min_side) {
      prove total + weight <= weights.sum()
      prove weight * row_length < min_side * weights.sum()

      break
    }

    shown[at] = weight
    total += weight
  }

  shown
}

// Says whether a weight's exact share of a row's length would be too short to see.
pub fn is_too_short(
  weight: Weight,
  row_weight: Weight,
  row_length: Length,
  min_side: MinSide,
) -> Bool {
  i128(weight) * row_length < i128(min_side) * row_weight
}

// Says whether a row's exact share of an area's depth would be too thin to see. To ask that of its
// thickness after rounding, use `Space.is_thick_enough`.
pub fn is_too_thin(
  row_weight: Weight,
  area_weight: Weight,
  area_depth: Length,
  min_side: MinSide,
) -> Bool {
  i128(row_weight) * area_depth < i128(min_side) * area_weight
}

// Cuts a row into a place for each positive weight. It's the running total that's rounded, so
// rounding errors don't add up along the row.
fn split(row: Rect, edge: Edge, weights: [Weight]) -> List<Rect?> {
  proved require weights.sum() > 0
  claim result.size == weights.size
  claim every at, place in result { (place is none) == (weights[at] == 0) }
  claim every x: Int, y: Int { times_covered(result, x, y) == Int(row.contains(x, y)) }
  claim every at, place in result {
    if place is some(rect) {
      rect.breadth(edge) == row.breadth(edge)
        and (rect.depth(edge) * weights.sum() - weights[at] * row.depth(edge)).abs() < weights.sum()
    }
  }

  claim every at, place in result {
    if place is some(rect) {
      is_slice(rect, row, edge, weights[..at].sum(), weights[at], weights.sum())
    }
  }

  length = row.depth(edge)
  total = weights.sum()
  var places = List<Rect?>(), rest = row, so_far = 0
  for at, weight in weights {
    invariant places.size == at and so_far == weights[..at].sum()
    invariant rest.breadth(edge) == row.breadth(edge)
    invariant length - rest.depth(edge) == (length * so_far + total / 2) / total
    invariant length - rest.depth(edge) == nearest(length, so_far, total)
    invariant rest.x + rest.width == row.x + row.width
      and rest.y + rest.height == row.y + row.height
    invariant every done, place in places {
      if place is some(rect) {
        is_slice(rect, row, edge, weights[..done].sum(), weights[done], total)
      }
    }

    invariant every x: Int, y: Int {
      times_covered(places, x, y) + Int(rest.contains(x, y)) == Int(row.contains(x, y))
    }

    if weight == 0 {
      places.push(none)
    } else {
      used = length - rest.depth(edge)
      so_far += weight
      places.push(rest.cut(edge, share(length, so_far, total) - used))
    }
  }

  places
}

// `rect` goes right across the row, from the share of the weight before it to the end of its own.
spec fn is_slice(rect: Rect, row: Rect, edge: Edge, before: Int, weight: Int, total: Int) -> Bool {
  from = nearest(row.depth(edge), before, total)
  to = nearest(row.depth(edge), before + weight, total)
  match edge {
    :top => rect.x == row.x
      and rect.width == row.width
      and rect.y == row.y + from
      and rect.height == to - from
    :left => rect.y == row.y
      and rect.height == row.height
      and rect.x == row.x + from
      and rect.width == to - from
  }
}

// Returns `part / whole` of a length, to the nearest pixel.
fn share(length: Length, part: Weight, whole: Weight) -> Length {
  require part <= whole and whole > 0
  claim 2 * (result * whole - length * part).abs() <= whole
  claim result == nearest(length, part, whole)

  Int((i128(length) * part + whole / 2) / whole)
}
