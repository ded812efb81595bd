// What follows from fair rows: how large the places are, and how they lie. None of this runs.

part of shares_terms

proof fn is_within_half_a_pixel(length: Int, part: Int, whole: Int) {
  require length >= 0 and part >= 0 and whole > 0
  claim 2 * (nearest(length, part, whole) * whole - length * part).abs() <= whole
}

// No place misleads. Its weight's share of the space that its row was cut from is between what
// its area would be if it were a pixel smaller each way, and a pixel larger.
pub proof fn is_within_a_pixel_each_way(
  free: Free,
  edge: Edge,
  rect: Rect,
  before: Int,
  weight: Int,
  row_weight: Int,
) {
  require free.has_fair_place(edge, rect, before, weight, row_weight) and not rect.is_empty()
  require before >= 0 and weight > 0 and before + weight <= row_weight <= free.weight
  require free.width >= 0 and free.height >= 0

  spec share = weight * (free.width * free.height)
  claim (rect.width - 1) * (rect.height - 1) * free.weight <= share
  claim share <= (rect.width + 1) * (rect.height + 1) * free.weight

  (length, depth) = if edge is :top { (free.width, free.height) } else { (free.height, free.width) }
  (long, thick) = if edge is :top { (rect.width, rect.height) } else { (rect.height, rect.width) }
  is_within_half_a_pixel(length, before, row_weight)
  is_within_half_a_pixel(length, before + weight, row_weight)
  is_within_half_a_pixel(depth, row_weight, free.weight)
  shares_multiply(long - 1, row_weight, length * weight, (thick - 1) * free.weight, depth)
  shares_multiply(depth, row_weight, (thick + 1) * free.weight, length * weight, long + 1)
}

proof fn shares_multiply(a: Int, factor: Int, b: Int, c: Int, d: Int) {
  require a >= 0 and d >= 0 and a * factor <= b and c <= d * factor
  claim a * c <= b * d
}

// Says whether this space is within so many pixels of its share of the whole.
pub spec fn Free.is_within(self, pixels: Int) -> Bool {
  (@width * @height * @whole_weight - @whole_area * @weight).abs() <= pixels * @whole_weight
}

// An exact cut would only shrink the error that a space has, and a cut is never rounded so as to
// take the error past one line.
pub proof fn row_keeps_proportion(free: Free, edge: Edge, row_weight: Int, longest: Int) {
  require free.width >= 0 and free.height >= 0 and 0 <= row_weight <= free.weight
  require free.whole_area >= 0 and free.whole_weight > 0 and free.is_within(longest)
  require longest >= if edge is :top { free.width } else { free.height }
  require row_weight == 0 or free.thickness(edge, row_weight) > 0
  claim free.without_row(edge, row_weight).is_within(longest)

  (length, depth) = if edge is :top { (free.width, free.height) } else { (free.height, free.width) }
  if 0 < row_weight < free.weight {
    thickness = free.thickness(edge, row_weight)
    limit = longest * free.whole_weight
    line = length * free.whole_weight
    was = line * depth - free.whole_area * free.weight
    now = line * (depth - thickness) - free.whole_area * (free.weight - row_weight)
    short = depth * row_weight - thickness * free.weight
    is_within_half_a_pixel(depth, row_weight, free.weight)
    prove 0 <= line <= limit

    // The new error is a part of the old one, plus this row's rounding.
    prove now * free.weight == was * (free.weight - row_weight) + line * short
    error_shrinks(was, now, limit, free.weight - row_weight, free.weight, line, short)
    prove if short > 0 { now <= line }
    prove if short < 0 { now >= -line }
  }
}

proof fn error_shrinks(
  was: Int,
  now: Int,
  limit: Int,
  part: Int,
  whole: Int,
  line: Int,
  short: Int,
) {
  require was.abs() <= limit and 0 < part <= whole and line >= 0
  require now * whole == was * part + line * short
  claim (short < 0 or now >= -limit) and (short > 0 or now <= limit)
}

// If a row is too thin, then each weight in it has little area.
pub proof fn thin_row_is_of_slivers(free: Free, edge: Edge, row_weight: Int, min_side: Int) {
  require free.width >= 0 and free.height >= 0 and 0 <= row_weight <= free.weight
  require free.thickness(edge, row_weight) < min_side
  claim every weight in 0..=row_weight { free.gives_little_area(weight, min_side) }
}

// Says whether `rect` ends before x or y, going away from an edge.
pub spec fn ends_before(rect: Rect, edge: Edge, x: Int, y: Int) -> Bool {
  match edge {
    :top => rect.y + rect.height <= y
    :left => rect.x + rect.width <= x
  }
}

// Returns the edge that the rows put a place nearer to than a later one.
pub spec fn edge_between(rows: [Row], at: Int, later: Int) -> Edge {
  last = rows.last() else return :top
  earlier = rows[..rows.size - 1]
  start = earlier.sum(row => row.size)
  if at < start { return edge_between(earlier, at, later) }
  if later < start + last.size { last.edge.other() } else { last.edge }
}

pub proof fn later_rows_change_no_edge(rows: [Row], more: [Row], at: Int, later: Int) {
  require rows.is_prefix_of(more) and at < rows.sum(row => row.size)
  claim edge_between(more, at, later) == edge_between(rows, at, later)
  decreases more.size

  if more.size > rows.size {
    earlier = more[..more.size - 1]
    later_rows_change_no_edge(rows, earlier, at, later)
  }
}

// Whatever the weights and the pixels are, the rows alone decide which way two places lie.
pub proof fn lie_as_rows_say(
  content: Rect,
  weights: [Int],
  rows: [Row],
  places: [Rect?],
  at: Int,
  later: Int,
) {
  require are_fair_so_far(content, weights, rows, places)
    and every weight in weights { weight >= 0 }
  require 0 <= at < places.size and at < later and places[at] is not none

  spec free = free_after(content, weights, rows, places)
  spec edge = edge_between(rows, at, later)
  claim places[at] is some(rect) and match places.get(later) {
    some(some(other)) => ends_before(rect, edge, other.x, other.y)
    some(none) => true
    none => ends_before(rect, edge, free.x, free.y)
  }

  decreases rows.size

  if rows.last() is some(last) {
    earlier = rows[..rows.size - 1]
    start = places.size - last.size
    before = free_after(content, weights, earlier, places[..start])
    shown = placed(weights[start..places.size], places[start..])
    stay_in_content(content, weights, earlier, places[..start])

    if at < start {
      lie_as_rows_say(content, weights, earlier, places[..start], at, later)
    }

    if start <= later < places.size {
      lies_in_row(before, last.edge, shown, places[start..], later - start)
      if at >= start {
        lie_along_row(before, last.edge, shown, places[start..], at - start, later - start)
      }
    }
  }
}

// Says whether something at x and y, of this height, is further along a place's strip or below it.
pub spec fn reads_before(rect: Rect, x: Int, y: Int, height: Int) -> Bool {
  (rect.y == y and rect.height == height and rect.x + rect.width <= x) or rect.y + rect.height <= y
}

pub proof fn lie_in_reading_order(
  content: Rect,
  weights: [Int],
  rows: [Row],
  places: [Rect?],
  at: Int,
  later: Int,
) {
  require are_fair_so_far(content, weights, rows, places)
    and every weight in weights { weight >= 0 }
  require are_strips(rows) and 0 <= at < places.size and at < later and places[at] is not none

  spec free = free_after(content, weights, rows, places)
  claim places[at] is some(rect) and match places.get(later) {
    some(some(other)) => reads_before(rect, other.x, other.y, other.height)
    some(none) => true
    none => if rows.last()?.edge == :left {
      reads_before(rect, free.x, free.y, free.height)
    } else {
      ends_before(rect, :top, free.x, free.y)
    }
  }

  decreases rows.size

  if rows.last() is some(last) {
    earlier = rows[..rows.size - 1]
    start = places.size - last.size
    before = free_after(content, weights, earlier, places[..start])
    shown = placed(weights[start..places.size], places[start..])
    stay_in_content(content, weights, earlier, places[..start])
    if last.edge is :left { fills_its_row(before, shown, places[start..]) }
    if at < start {
      lie_in_reading_order(content, weights, earlier, places[..start], at, later)
    }

    if start <= later < places.size {
      if at >= start {
        lie_along_row(before, last.edge, shown, places[start..], at - start, later - start)
      }
    }
  }
}

proof fn fills_its_row(free: Free, shown: [Int], places: [Rect?]) {
  require free.has_fair_row(:left, shown, places) and places.size == 1 and free.height >= 0
  claim if places[0] is some(rect) { rect.y == free.y and rect.height == free.height }
}

proof fn stay_in_content(content: Rect, weights: [Int], rows: [Row], places: [Rect?]) {
  require are_fair_so_far(content, weights, rows, places)

  spec free = free_after(content, weights, rows, places)
  claim free.width >= 0 and free.height >= 0 and places.size == rows.sum(row => row.size)

  decreases rows.size

  if rows.last() is some(last) {
    earlier = rows[..rows.size - 1]
    start = places.size - last.size
    stay_in_content(content, weights, earlier, places[..start])
  }
}

proof fn lies_in_row(free: Free, edge: Edge, shown: [Int], places: [Rect?], at: Int) {
  require free.has_fair_row(edge, shown, places) and free.width >= 0 and free.height >= 0
  require 0 <= at < places.size and every each in shown { each >= 0 }

  spec rest = free.without_row(edge, shown.sum())
  claim if places[at] is some(rect) {
    rect.x >= free.x and rect.y >= free.y and ends_before(rect, edge, rest.x, rest.y)
  }
}

proof fn lie_along_row(free: Free, edge: Edge, shown: [Int], places: [Rect?], at: Int, later: Int) {
  require free.has_fair_row(edge, shown, places) and free.width >= 0 and free.height >= 0
  require 0 <= at < later < places.size and every each in shown { each >= 0 }
  claim if places[at] is some(rect) and places[later] is some(other) {
    ends_before(rect, edge.other(), other.x, other.y)
  }

  if places[at] is not none and places[later] is not none {
    grows_with_part(
      if edge is :top { free.width } else { free.height },
      shown[..at].sum() + shown[at],
      shown[..later].sum(),
      shown.sum(),
    )
  }
}

proof fn grows_with_part(length: Int, part: Int, more: Int, whole: Int) {
  require length >= 0 and 0 <= part <= more and whole > 0
  claim 0 <= nearest(length, part, whole) <= nearest(length, more, whole)
}
