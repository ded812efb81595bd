// Divides one group's content area among its children.

import ./options { MinSide, Tiling }
import ./rect { Rect }
import ./proofs/room_terms {
  Room, no_gathered_row_fits, no_row_fits, strip_survives_rounding, unplaced,
}
import ./proofs/shares_terms {
  are_fair, are_fair_so_far, free_after, hide_only_slivers, keep_in_proportion, longest_row_length,
  pass_only_slivers, placed, row_keeps_proportion,
}
import ./space { Row, Space, all_visible, times_covered }
import ./squarified { is_heaviest_first }
import ./strip_search { strips_for_all }
import ./strips { are_strips }
import ./tree { Weight }

// Each weight has a place or none. If a positive weight has none, there's a remainder.
pub data Division { places: List<Rect?>, remainder: Rect? }

// Follows the rows that were chosen before, and then adds rows for the weights that come after
// them. For the squarified tiling, those have to be sorted heaviest first. With no rows to follow,
// the cut is fresh.
pub fn divide(
  content: Rect,
  weights: [Weight],
  edit rows: List<Row>,
  tiling: Tiling,
  min_side: MinSide,
) -> Division {
  proved require weights.sum() > 0
  proved require rows.sum(row => row.size) <= weights.size
  proved require tiling is :strips or is_heaviest_first(weights[rows.sum(row => row.size)..])
  claim (old rows).is_prefix_of(rows) and rows.sum(row => row.size) <= weights.size
  claim result.places.size == weights.size and all_visible(result.places, min_side)
  claim if tiling is :strips and are_strips(old rows) { are_strips(rows) }
  claim are_fair(content, weights, rows, result.places)
  claim keep_in_proportion(content, weights, rows, result.places[..rows.sum(row => row.size)])
  claim hide_only_slivers(content, weights, rows, result.places, tiling, min_side)
  claim every at, weight in weights { weight > 0 or result.places[at] is none }
  claim (result.remainder is none) == all_placed(weights, result.places)
  claim if (old rows).is_empty()
      and tiling is :strips
      and Room { content, weights, min_side }.fits_strips_to(weights.size) {
    result.remainder is none
  }

  claim if (old rows).is_empty() and tiling is :squarified and result.remainder is some(rect) {
    gathered = unplaced(weights, result.places, weights.size)
    is_heaviest_first(gathered) and no_row_fits(rect, gathered, gathered.sum(), min_side)
  }

  claim if result.remainder is some(rect) { rect.is_empty() == content.is_empty() }
  claim every x: Int, y: Int {
    times_covered(result.places + [result.remainder], x, y) == Int(content.contains(x, y))
  }

  is_fresh = rows.is_empty()
  var space = cut_rows(content, weights, edit rows, tiling, min_side)
  if is_fresh
      and tiling is :strips
      and space.free_weight > 0
      and strips_for_all(content, weights, min_side) is some(found) {
    rows = found
    space = cut_rows(content, weights, edit rows, tiling, min_side)
  }

  spec left = space.free
  spec in_rows = space.places
  var places = space.places
  places.grow_to(weights.size, none)

  // The places that were added are none, and so cover nothing.
  prove every x: Int, y: Int { times_covered(places, x, y) == times_covered(in_rows, x, y) }
  prove all_placed(weights, places)
    == (all_placed(weights[..in_rows.size], in_rows) and weights[in_rows.size..].sum() == 0)
  if is_fresh and tiling is :squarified {
    proof no_gathered_row_fits(left, weights, places, in_rows.size, min_side)
  }

  Division { places, remainder: if space.free_weight > 0 { space.free } else { none } }
}

// Cuts the rows that there are, and then adds more for as long as the tiling offers one.
fn cut_rows(
  content: Rect,
  weights: [Weight],
  edit rows: List<Row>,
  tiling: Tiling,
  min_side: MinSide,
) -> Space {
  proved require weights.sum() > 0
  proved require rows.sum(row => row.size) <= weights.size
  proved require tiling is :strips or is_heaviest_first(weights[rows.sum(row => row.size)..])
  claim (old rows).is_prefix_of(rows)
  claim if tiling is :strips and are_strips(old rows) { are_strips(rows) }
  claim is_part_way(result, content, weights, min_side)
  claim has_followed(result, content, weights, rows)
  claim tiling is :strips or every weight in weights[result.places.size..] {
    result.as_free().gives_little_area(weight, min_side)
  }

  spec room = Room { content, weights, min_side }
  spec do_all_fit = room.fits_rows(0, old rows)
  claim if do_all_fit { result.free_weight == 0 }
  claim if (old rows).is_empty() and tiling is :squarified {
    waiting = weights[result.places.size..]
    result.free_weight == waiting.sum()
      and no_row_fits(result.free, waiting, waiting.sum(), min_side)
  }

  is_fresh = rows.is_empty()
  var space = Space.new(content, weights.sum(), min_side)
  for done, row in rows {
    invariant is_part_way(space, content, weights, min_side)
    invariant has_followed(space, content, weights, rows[..done])
    invariant if do_all_fit {
      room.is_left_for(space.as_free(), space.places.size, rows[done..])
    }

    spec before = space
    spec free = space.as_free()
    spec end = space.places.size + row.size
    spec strip = weights[space.places.size..end]
    prove if do_all_fit {
      free.shows_all(:top, strip, min_side)
        and room.is_left_for(free.without_row(:top, strip.sum()), end, rows[done + 1..])
    } by {
      strip_survives_rounding(room, free, space.places.size, rows[done..])
    }

    space.add_row(row.edge, weights[space.places.size..][..row.size])
    proof has_one_more_row(before, space, content, weights, rows[..done], row)
  }

  while next_row(space, weights[space.places.size..], rows.last(), tiling, is_fresh) is some(row) {
    invariant is_part_way(space, content, weights, min_side)

    // New rows keep all that the old ones did.
    invariant has_followed(space, content, weights, rows) and (old rows).is_prefix_of(rows)
    invariant if do_all_fit { space.free_weight == 0 }
    invariant if is_fresh and tiling is :squarified {
      space.free_weight == weights[space.places.size..].sum()
    }

    spec before = space
    space.add_row(row.edge, weights[space.places.size..][..row.size])

    // A new row is cut just as an old one is, so it's fair for the same reason.
    proof has_one_more_row(before, space, content, weights, rows, row)
    rows.push(row)
  }

  space
}

spec fn all_placed(weights: [Weight], places: [Rect?]) -> Bool {
  weights.size <= places.size
    and every at, weight in weights { weight == 0 or places[at] is not none }
}

// The free space stands for the weights to come, and for more only if some were passed over.
spec fn is_part_way(space: Space, content: Rect, weights: [Weight], min_side: Int) -> Bool {
  done = space.places.size
  space.whole == content
    and space.whole_weight == weights.sum()
    and space.min_side == min_side
    and done <= weights.size
    and space.free_weight >= weights[done..].sum()
    and (space.free_weight == weights[done..].sum()) == all_placed(weights[..done], space.places)
    and every at, place in space.places { weights[at] > 0 or place is none }
}

spec fn has_followed(space: Space, content: Rect, weights: [Weight], rows: [Row]) -> Bool {
  space.places.size == rows.sum(row => row.size)
    and are_fair_so_far(content, weights, rows, space.places)
    and keep_in_proportion(content, weights, rows, space.places)
    and pass_only_slivers(content, weights, rows, space.places, space.min_side)
    and space.as_free() == free_after(content, weights, rows, space.places)
}

proof fn has_one_more_row(
  before: Space,
  after: Space,
  content: Rect,
  weights: [Weight],
  rows: [Row],
  row: Row,
) {
  spec start = before.places.size

  require has_followed(before, content, weights, rows)
  require before.whole == content and before.whole_weight == weights.sum()
  require start + row.size == after.places.size <= weights.size
    and after.places[..start] == before.places

  spec free = before.as_free()
  spec shown = placed(weights[start..after.places.size], after.places[start..])

  require free.has_fair_row(row.edge, shown, after.places[start..])
  require after.as_free() == free.without_row(row.edge, shown.sum())

  require after.min_side == before.min_side and every at in start..after.places.size {
    after.places[at] is not none or free.gives_little_area(weights[at], after.min_side)
  }

  claim has_followed(after, content, weights, rows + [row])

  longest = longest_row_length(content, weights, rows + [row], after.places)
  prove free.is_within(longest_row_length(content, weights, rows, before.places))
  row_keeps_proportion(free, row.edge, shown.sum(), longest)
}

fn next_row(
  space: Space,
  waiting: [Weight],
  previous: Row?,
  tiling: Tiling,
  is_fresh: Bool,
) -> Row? {
  proved require tiling is :strips or is_heaviest_first(waiting)
  proved require waiting.sum() <= space.free_weight

  match tiling {
    :squarified if is_fresh =>
      squarified.next_row(space, waiting) else squarified.fitting_row(space, waiting)
    :squarified => squarified.next_row(space, waiting)
    :strips => strips.next_row(space, waiting, previous)
  }
}
