// Divides one group's content area among its children.

part proofs/division_proofs

import ./options { MinSide, Tiling }
import ./proofs/room_terms {
  Room, no_gathered_row_fits, no_row_fits, strip_survives_rounding, unplaced,
}
import ./proofs/shares_terms {
  are_fair, are_fair_so_far, free_after, hide_only_slivers, keep_in_proportion, longest_row_length,
  pass_only_slivers, placed, row_keeps_proportion,
}
import ./rect { Rect }
import ./space { Row, Space, all_visible, times_covered }
import ./squarified { fitting_row, is_heaviest_first }
import ./strip_search { strips_for_all }
import ./strips { are_strips }
import ./tree { Weight }

// Each weight has a place or none. If a positive weight has none, there's a remainder.
pub data Division { places: List<Rect?>, remainder: Rect? }

// Follows the rows that were chosen before, and then adds rows for the weights that come after
// them. For the squarified tiling, those have to be sorted heaviest first.
pub fn divide(
  content: Rect,
  weights: [Weight],
  edit rows: List<Row>,
  tiling: Tiling,
  min_side: MinSide,
) -> Division {
  proved require weights.sum() > 0
  proved require rows.sum(row => row.size) <= weights.size
  proved require tiling is :strips or is_heaviest_first(weights[rows.sum(row => row.size)..])
  claim (old rows).is_prefix_of(rows) and rows.sum(row => row.size) <= weights.size
  claim result.places.size == weights.size and all_visible(result.places, min_side)
  claim if tiling is :strips and are_strips(old rows) { are_strips(rows) }
  claim are_fair(content, weights, rows, result.places)
  claim keep_in_proportion(content, weights, rows, result.places[..rows.sum(row => row.size)])
  claim hide_only_slivers(content, weights, rows, result.places, tiling, min_side)
  claim every at, weight in weights { weight > 0 or result.places[at] is none }
  claim (result.remainder is none) == all_placed(weights, result.places)
  claim if (old rows).is_empty()
      and tiling is :strips
      and Room { content, weights, min_side }.fits_strips_to(weights.size) {
    result.remainder is none
  }

  claim if (old rows).is_empty() and tiling is :squarified and result.remainder is some(rect) {
    gathered = unplaced(weights, result.places, weights.size)
    is_heaviest_first(gathered) and no_row_fits(rect, gathered, gathered.sum(), min_side)
  }

  claim if result.remainder is some(rect) { rect.is_empty() == content.is_empty() }
  claim every x: Int, y: Int {
    times_covered(result.places + [result.remainder], x, y) == Int(content.contains(x, y))
  }

  space = cut_content(content, weights, edit rows, tiling, min_side)
  spec left = space.free
  spec in_rows = space.places
  var places = space.places
  places.grow_to(weights.size, none)

  // The places that were added are none, and so cover nothing.
  prove every x: Int, y: Int { times_covered(places, x, y) == times_covered(in_rows, x, y) }
  prove all_placed(weights, places)
    == (all_placed(weights[..in_rows.size], in_rows) and weights[in_rows.size..].sum() == 0)
  spec gathered = unplaced(weights, places, weights.size)
  prove if (old rows).is_empty() and tiling is :squarified {
    is_heaviest_first(gathered) and no_row_fits(left, gathered, gathered.sum(), min_side)
  } by {
    no_gathered_row_fits(left, weights, places, in_rows.size, min_side)
  }

  Division { places, remainder: if space.free_weight > 0 { space.free } else { none } }
}

// A cut is fresh if it has no rows to follow. That's so when a group is first divided, when it got
// no rows before, and in the cut that old rows are judged against. Every cut adds rows for their
// shape, but only a fresh one goes on to show the weights that those would leave out.
fn cut_content(
  content: Rect,
  weights: [Weight],
  edit rows: List<Row>,
  tiling: Tiling,
  min_side: MinSide,
) -> Space {
  proved require weights.sum() > 0
  proved require rows.sum(row => row.size) <= weights.size
  proved require tiling is :strips or is_heaviest_first(weights[rows.sum(row => row.size)..])
  claim (old rows).is_prefix_of(rows)
  claim if tiling is :strips and are_strips(old rows) { are_strips(rows) }
  claim is_part_way(result, content, weights, min_side)
  claim has_followed(result, content, weights, rows)
  claim tiling is :strips or leaves_little_area(result, weights)
  claim if (old rows).is_empty() {
    match tiling {
      :squarified => has_passed_none(result, weights)
        and no_row_fits(result.free, weights[result.places.size..], result.free_weight, min_side)
      :strips => result.free_weight == 0
        or not Room { content, weights, min_side }.fits_strips_to(weights.size)
    }
  }

  is_fresh = rows.is_empty()
  var space = cut_rows(content, weights, rows, min_side)
  add_shapely_rows(edit space, weights, edit rows, tiling)
  if not is_fresh { return space }

  match tiling {
    // Where the squarest row is too thin, any row that fits will do, and then the method goes on.
    :squarified => while fitting_row(space, weights[space.places.size..]) is some(row) {
      cut_new_row(edit space, weights, edit rows, row)
      add_shapely_rows(edit space, weights, edit rows, tiling)
    }
    // Strips that left a weight out are all replaced, if there are others that show every weight.
    :strips => if space.free_weight > 0
        and strips_for_all(content, weights, min_side) is some(found) {
      rows = found
      space = cut_rows(content, weights, rows, min_side)
    }
  }

  space
}

// Cuts just these rows.
fn cut_rows(content: Rect, weights: [Weight], rows: [Row], min_side: MinSide) -> Space {
  proved require weights.sum() > 0 and rows.sum(row => row.size) <= weights.size
  claim is_part_way(result, content, weights, min_side)
  claim has_followed(result, content, weights, rows)

  spec room = Room { content, weights, min_side }
  spec do_all_fit = room.fits_rows(0, rows)
  claim if do_all_fit { result.free_weight == 0 }

  var space = Space.new(content, weights.sum(), min_side)
  for done, row in rows {
    invariant is_part_way(space, content, weights, min_side)
    invariant has_followed(space, content, weights, rows[..done])
    invariant if do_all_fit {
      room.is_left_for(space.as_free(), space.places.size, rows[done..])
    }

    spec before = space
    spec free = space.as_free()
    spec end = space.places.size + row.size
    spec strip = weights[space.places.size..end]
    prove if do_all_fit {
      free.shows_all(:top, strip, min_side)
        and room.is_left_for(free.without_row(:top, strip.sum()), end, rows[done + 1..])
    } by {
      strip_survives_rounding(room, free, space.places.size, rows[done..])
    }

    space.add_row(row.edge, weights[space.places.size..][..row.size])
    proof has_one_more_row(before, space, content, weights, rows[..done], row)
  }

  space
}

// Adds the rows that the tiling chooses for their shape, for as long as it offers one.
fn add_shapely_rows(edit space: Space, weights: [Weight], edit rows: List<Row>, tiling: Tiling) {
  spec content = old space.whole
  spec min_side = old space.min_side

  proved require is_part_way(space, space.whole, weights, space.min_side)
  proved require has_followed(space, space.whole, weights, rows)
  proved require tiling is :strips or is_heaviest_first(weights[space.places.size..])
  claim is_part_way(space, content, weights, min_side)
  claim has_followed(space, content, weights, rows) and (old rows).is_prefix_of(rows)
  claim if tiling is :strips and are_strips(old rows) { are_strips(rows) }
  claim tiling is :strips or leaves_little_area(space, weights)
  claim if tiling is :squarified and has_passed_none(old space, weights) {
    has_passed_none(space, weights)
  }

  while shapely_row(space, weights[space.places.size..], rows.last(), tiling) is some(row) {
    cut_new_row(edit space, weights, edit rows, row)
  }
}

fn shapely_row(space: Space, waiting: [Weight], previous: Row?, tiling: Tiling) -> Row? {
  match tiling {
    :squarified => squarified.next_row(space, waiting)
    :strips => strips.next_row(space, waiting, previous)
  }
}

// Cuts one more row, and adds it to the others.
fn cut_new_row(edit space: Space, weights: [Weight], edit rows: List<Row>, row: Row) {
  spec before = old space

  proved require is_part_way(space, space.whole, weights, space.min_side)
  proved require has_followed(space, space.whole, weights, rows)
  claim is_part_way(space, before.whole, weights, before.min_side)
  claim has_followed(space, before.whole, weights, rows) and rows == old rows + [row]
  claim if has_passed_none(before, weights)
      and before.as_free()
        .shows_all(row.edge, weights[before.places.size..][..row.size], before.min_side) {
    has_passed_none(space, weights)
  }

  space.add_row(row.edge, weights[space.places.size..][..row.size])
  proof has_one_more_row(before, space, before.whole, weights, rows, row)
  rows.push(row)
}
