// The terms in which claims say that there's room for a child. None of this runs.

import ./options { MinSide }
import ./rect { Rect }
import ./shares { Free, nearest, is_within_half_a_pixel }
import ./space { Row }
import ./tree { Weight }

// A row goes right across an area that's `length` by `depth` and stands for `total`. By exact
// shares of that, each of its positive weights gets the least side each way.
pub spec fn fits(row: [Int], length: Int, depth: Int, total: Int, min_side: Int) -> Bool {
  row.sum() > 0
    and row.sum() * depth >= min_side * total
    and every weight in row { weight == 0 or weight * length >= min_side * row.sum() }
}

// A content area, and the weights that are to share it in order.
pub spec data Room { content: Rect, weights: [Weight], min_side: MinSide }

// The weights in `start..end` fit as one full-width strip.
pub spec fn Room.fits_strip(self, start: Int, end: Int) -> Bool {
  0 <= start < end <= @weights.size
    and fits(@weights[start..end], @content.width, @content.height, @weights.sum(), @min_side)
}

// The positive weights before `end` can all be put in order into strips that fit.
pub spec fn Room.fits_strips_to(self, end: Int) -> Bool {
  decreases end

  0 <= end <= @weights.size
    and (@weights[..end].sum() == 0
      or any start in 0..end { @fits_strip(start, end) and @fits_strips_to(start) })
}

// These rows are strips that fit, and hold all of the positive weights from `start` on.
pub spec fn Room.fits_rows(self, start: Int, rows: [Row]) -> Bool {
  claim if result {
    0 <= start
      and start + rows.sum(row => row.size) <= @weights.size
      and every row in rows { row.edge is :top }
  }

  row = rows.first() else return 0 <= start <= @weights.size and @weights[start..].sum() == 0
  row.edge is :top
    and @fits_strip(start, start + row.size)
    and @fits_rows(start + row.size, rows[1..])
}

// This space is what's left of the content area below some strips, and is less than a pixel short
// of its share. The rest of the weights, from `start` on, fit it as these rows.
pub spec fn Room.is_left_for(self, free: Free, start: Int, rows: [Row]) -> Bool {
  @fits_rows(start, rows)
    and free.weight == @weights[start..].sum()
    and free.width == @content.width
    and (free.height + 1) * @weights.sum() > @content.height * free.weight
}

// However the strips above it were rounded, a strip that fits the content area is shown whole.
pub proof fn strip_survives_rounding(room: Room, free: Free, start: Int, rows: [Row]) {
  require not rows.is_empty() and room.is_left_for(free, start, rows) and free.height >= 0
  require free.whole_area == room.content.width * room.content.height
  require free.whole_weight == room.weights.sum() > 0

  spec end = start + rows[0].size
  spec strip = room.weights[start..end]
  claim free.shows_all(:top, strip, room.min_side)
  claim room.is_left_for(free.without_row(:top, strip.sum()), end, rows[1..])

  rest = room.weights[end..].sum()
  prove room.fits_strip(start, end) and room.fits_rows(end, rows[1..])
  prove free.weight == strip.sum() + rest
  if rows.size > 1 {
    prove room.fits_strip(end, end + rows[1].size)
    next = room.weights[end..end + rows[1].size].sum()
    prove rest >= next
    prove rest * room.content.height >= next * room.content.height
  }

  prove any weight in strip { weight > 0 }
  prove free.width > 0
  strip_is_thick_enough(free, strip.sum(), room.content.height, room.min_side)
}

// What's free is less than a pixel short, and that's shared with a strip that needs as much height
// as this one. So this one is less than half a pixel short, and is rounded up.
proof fn strip_is_thick_enough(free: Free, weight: Int, height: Int, min_side: Int) {
  spec total = free.whole_weight
  spec rest = free.weight - weight

  require free.width > 0 and free.height >= 0 and height >= 0 and total > 0 and min_side > 0
  require free.whole_area == free.width * height and weight > 0 and rest >= 0
  require weight * height >= min_side * total and (rest == 0 or rest * height >= min_side * total)
  require (free.height + 1) * total > height * free.weight

  spec thickness = free.thickness(:top, weight)
  claim thickness >= min_side and (free.height - thickness + 1) * total > height * rest

  depth = free.height
  prove (depth + 1) * total > min_side * total
  prove depth >= min_side
  if rest > 0 {
    near = nearest(depth, weight, free.weight)
    is_within_half_a_pixel(depth, weight, free.weight)
    prove (depth + 1) * total > 2 * min_side * total
    prove depth >= 2 * min_side
    is_under_half_a_pixel_short(depth, weight, rest, height, total, min_side)
    prove near >= min_side

    leaves_too_little = (depth - near + 1) * total <= height * rest
    prove leaves_too_little == (free.width * (depth - near + 1) * total <= free.whole_area * rest)
    prove if near == min_side { not leaves_too_little }
    prove thickness >= min_side
    if thickness * free.weight <= depth * weight {
      rounding_down_leaves_enough(depth, thickness, weight, rest, height, total)
    } else {
      prove if thickness == near + 1 {
        free.width * (depth - near - 1) * total > free.whole_area * rest
      }

      prove if thickness == near + 1 { (depth - near - 1) * total > height * rest }
      prove thickness >= near
    }
  }
}

proof fn is_under_half_a_pixel_short(
  depth: Int,
  weight: Int,
  rest: Int,
  height: Int,
  total: Int,
  min_side: Int,
) {
  require weight > 0 and rest > 0 and total > 0 and min_side > 0
  require weight * height >= min_side * total and rest * height >= min_side * total
  require (depth + 1) * total > height * (weight + rest)
  claim 2 * depth * weight > (2 * min_side - 1) * (weight + rest)

  if weight <= rest {
    prove (depth + 1) * total * weight > height * weight * (weight + rest)
    prove height * weight * (weight + rest) >= min_side * total * (weight + rest)
    prove (depth + 1) * weight > min_side * (weight + rest)
  } else {
    prove (depth + 1) * total > 2 * min_side * total
    prove depth >= 2 * min_side
  }
}

proof fn rounding_down_leaves_enough(
  depth: Int,
  thickness: Int,
  weight: Int,
  rest: Int,
  height: Int,
  total: Int,
) {
  require weight > 0 and rest > 0 and total > 0 and (depth + 1) * total > height * (weight + rest)
  require thickness * (weight + rest) <= depth * weight
  claim (depth - thickness + 1) * total > height * rest

  prove (depth - thickness + 1) * (weight + rest) >= (depth + 1) * rest
  prove (depth - thickness + 1) * (weight + rest) * total >= (depth + 1) * rest * total
  prove (depth + 1) * total * rest > height * (weight + rest) * rest
}
