// Chooses rows that keep the weights in reading order, after the strip treemaps of Bederson,
// Shneiderman and Wattenberg (2002).
//
// Strips are cut from the top. Where that looks better, all that's left becomes a last strip that's
// cut from the left, one tile at a time, which puts the remainder at its right end and not in a
// thin line beneath it. The strips that strip_search.stet finds are all cut from the top.

import ./space { Row, Space, without_slivers }
import ./tree { Weight }

// Any rows from the left come last, and hold one weight each.
pub spec fn are_strips(rows: [Row]) -> Bool {
  every at, row in rows {
    if row.edge is :left { row.size == 1 } else { at == 0 or rows[at - 1].edge is :top }
  }
}

// Returns the row that follows `previous`, or none if only slivers are left.
pub fn next_row(space: Space, waiting: [Weight], previous: Row?) -> Row? {
  claim if result is some(row) {
    if row.edge is :left { row.size == 1 } else { previous?.edge != :left }
  }

  if waiting.is_empty() { return none }

  one_tile = Row { edge: :left, size: 1 }
  if previous?.edge == :left { return one_tile }

  // Slivers at the end of a strip get another chance in the next one.
  candidates = waiting[..squarest_size(space, waiting)]
  shown = without_slivers(candidates, space.free.width, space.min_side)
  size = (try shown.find_last_where(weight => weight > 0)) + 1

  if is_last_strip_better(space, shown, waiting[size..]) {
    one_tile
  } else {
    Row { edge: :top, size }
  }
}

// Returns how many weights make a strip whose average tile is closest to a square. Those that could
// never be seen don't count, or a run of them would end each strip early.
fn squarest_size(space: Space, waiting: [Weight]) -> Size {
  var size = 0, tile_count = 0, strip_weight = 0, tallness = 0.0
  for at, weight in waiting {
    if not could_be_seen(space, weight) { continue }

    // This is the average tile's height over its width, which only rises as the strip grows.
    grown = height_for(space, strip_weight + weight) * F64(tile_count + 1) / F64(space.free.width)
    if grown * tallness > 1.0 and space.is_thick_enough(:top, strip_weight) { break }

    size = at + 1
    tile_count += 1
    strip_weight += weight
    tallness = grown
  }

  size
}

// Says whether all that's free should be one strip, in place of this strip and a thin one below it.
fn is_last_strip_better(space: Space, strip: [Weight], after: [Weight]) -> Bool {
  if space.free.height >= space.free.width { return false }

  height = height_for(space, strip.sum())
  height_below = F64(space.free.height) - height
  if height_below < F64(space.min_side) { return true }

  // Squarer tiles have less border. Joining the two strips saves the border between them, and adds
  // the other strip's height to each tile's.
  var saved = F64(space.free.width) - F64(strip.count(weight => weight > 0)) * height_below
  for weight in after {
    if saved <= 0.0 { break }
    if could_be_seen(space, weight) { saved -= height }
  }

  saved > 0.0
}

// Says whether a weight's area would make even the smallest visible square.
fn could_be_seen(space: Space, weight: Weight) -> Bool {
  area = F64(space.free.width) * F64(space.free.height)
  weight > 0 and area * F64(weight) >= F64(space.min_side).powi(2) * F64(space.free_weight)
}

fn height_for(space: Space, strip_weight: Weight) -> F64 {
  F64(space.free.height) * F64(strip_weight) / F64(space.free_weight)
}
