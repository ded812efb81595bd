// What follows when rows fit: rounding doesn't lose them. None of this runs.

part of room_terms

// This space is what's left of the content area below some strips, and is less than a pixel short
// of its share. The rest of the weights, from `start` on, fit it as these rows.
pub spec fn Room.is_left_for(self, free: Free, start: Int, rows: [Row]) -> Bool {
  @fits_rows(start, rows)
    and free.weight == @weights[start..].sum()
    and free.width == @content.width
    and (free.height + 1) * @weights.sum() > @content.height * free.weight
}

// However the strips above it were rounded, a strip that fits the content area is shown whole.
pub proof fn strip_survives_rounding(room: Room, free: Free, start: Int, rows: [Row]) {
  require not rows.is_empty() and room.is_left_for(free, start, rows) and free.height >= 0
  require free.whole_area == room.content.width * room.content.height
  require free.whole_weight == room.weights.sum() > 0

  spec end = start + rows[0].size
  spec strip = room.weights[start..end]
  claim free.shows_all(:top, strip, room.min_side)
  claim room.is_left_for(free.without_row(:top, strip.sum()), end, rows[1..])

  rest = room.weights[end..].sum()
  prove room.fits_strip(start, end) and room.fits_rows(end, rows[1..])
  prove free.weight == strip.sum() + rest
  if rows.size > 1 {
    prove room.fits_strip(end, end + rows[1].size)
    next = room.weights[end..end + rows[1].size].sum()
    prove rest >= next
    prove rest * room.content.height >= next * room.content.height
  }

  strip_is_thick_enough(free, strip.sum(), room.content.height, room.min_side)
}

// What's free is less than a pixel short of its share. The last strip can spare that, and any other
// shares the loss with those below it, so it stays within half a pixel of the least side.
proof fn strip_is_thick_enough(free: Free, weight: Int, height: Int, min_side: Int) {
  spec total = free.whole_weight
  spec rest = free.weight - weight

  require free.width > 0 and free.height >= 0 and height >= 0 and total > 0 and min_side > 0
  require free.whole_area == free.width * height and weight > 0 and rest >= 0
  require weight * height >= min_side * total and (rest == 0 or rest * height >= min_side * total)
  require (free.height + 1) * total > height * free.weight

  spec thickness = free.thickness(:top, weight)
  claim thickness >= min_side and (free.height - thickness + 1) * total > height * rest

  depth = free.height
  if rest > 0 {
    near = nearest(depth, weight, free.weight)
    is_under_half_a_pixel_short(depth, weight, rest, height, total, min_side)

    // The nearest pixel is enough,
    prove near >= min_side

    leaves_too_little = (depth - near + 1) * total <= height * rest
    prove leaves_too_little == (free.width * (depth - near + 1) * total <= free.whole_area * rest)

    // and if it's only just enough, the strip isn't rounded the other way.
    prove if near == min_side { not leaves_too_little }
    if thickness * free.weight <= depth * weight {
      rounding_down_leaves_enough(depth, thickness, weight, rest, height, total)
    }
  }
}

proof fn is_under_half_a_pixel_short(
  depth: Int,
  weight: Int,
  rest: Int,
  height: Int,
  total: Int,
  min_side: Int,
) {
  require weight > 0 and rest > 0 and total > 0 and min_side > 0
  require weight * height >= min_side * total and rest * height >= min_side * total
  require (depth + 1) * total > height * (weight + rest)
  claim 2 * depth * weight > (2 * min_side - 1) * (weight + rest)

  if weight <= rest {
    prove (depth + 1) * total * weight > height * weight * (weight + rest)
  }
}

proof fn rounding_down_leaves_enough(
  depth: Int,
  thickness: Int,
  weight: Int,
  rest: Int,
  height: Int,
  total: Int,
) {
  require weight > 0 and rest > 0 and total > 0 and (depth + 1) * total > height * (weight + rest)
  require thickness * (weight + rest) <= depth * weight
  claim (depth - thickness + 1) * total > height * rest

  prove (depth - thickness + 1) * (weight + rest) * total >= (depth + 1) * rest * total
}

// Rounding never takes a row below the least side, if its share of the space is at least that.
pub proof fn row_survives_rounding(free: Free, edge: Edge, weight: Int, min_side: Int) {
  spec depth = if edge is :top { free.height } else { free.width }

  require 0 < weight <= free.weight and min_side > 0 and weight * depth >= min_side * free.weight

  claim free.thickness(edge, weight) >= min_side
}

// If the weights before `taken` all have places, and no later one has, the later ones are gathered.
proof fn gathers_the_rest(weights: [Weight], places: [Rect?], taken: Int, end: Int) {
  require 0 <= taken <= weights.size == places.size and 0 <= end <= weights.size
  require every at in 0..taken { weights[at] == 0 or places[at] is not none }
  require is_heaviest_first(weights[taken..])
    and every at in taken..places.size { places[at] is none }

  spec gathered = unplaced(weights, places, end)
  claim gathered.is_prefix_of(weights[taken..]) and gathered.size <= max(end - taken, 0)
  claim gathered.size >= end - taken or weights[taken + gathered.size] == 0

  decreases end

  if end > 0 { gathers_the_rest(weights, places, taken, end - 1) }
}

// So what holds of rows of the later weights holds of rows of the remainder's.
pub proof fn no_gathered_row_fits(
  area: Rect,
  weights: [Weight],
  places: [Rect?],
  taken: Int,
  min_side: Int,
) {
  require 0 <= taken <= weights.size == places.size
  require every at in 0..taken { weights[at] == 0 or places[at] is not none }
  require is_heaviest_first(weights[taken..])
    and every at in taken..places.size { places[at] is none }
  require no_row_fits(area, weights[taken..], weights[taken..].sum(), min_side)

  spec gathered = unplaced(weights, places, weights.size)
  claim is_heaviest_first(gathered) and no_row_fits(area, gathered, gathered.sum(), min_side)

  gathers_the_rest(weights, places, taken, weights.size)
  prove every weight in weights[taken + gathered.size..] { weight == 0 }
  prove gathered.sum() == weights[taken..].sum()
  prove every size in 0..=gathered.size { gathered[..size] == weights[taken..][..size] }
}
