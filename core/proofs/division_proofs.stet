// The terms and the lemma that say how far a division has come. None of this runs.

part of division

spec fn all_placed(weights: [Weight], places: [Rect?]) -> Bool {
  weights.size <= places.size
    and every at, weight in weights { weight == 0 or places[at] is not none }
}

// The free space stands for the weights to come, and for more only if some were passed over.
spec fn is_part_way(space: Space, content: Rect, weights: [Weight], min_side: Int) -> Bool {
  done = space.places.size
  space.whole == content
    and space.whole_weight == weights.sum()
    and space.min_side == min_side
    and done <= weights.size
    and space.free_weight >= weights[done..].sum()
    and (space.free_weight == weights[done..].sum()) == all_placed(weights[..done], space.places)
    and every at, place in space.places { weights[at] > 0 or place is none }
}

spec fn has_followed(space: Space, content: Rect, weights: [Weight], rows: [Row]) -> Bool {
  space.places.size == rows.sum(row => row.size)
    and are_fair_so_far(content, weights, rows, space.places)
    and keep_in_proportion(content, weights, rows, space.places)
    and pass_only_slivers(content, weights, rows, space.places, space.min_side)
    and space.as_free() == free_after(content, weights, rows, space.places)
}

// Each positive weight that has been in a row got a place.
spec fn has_passed_none(space: Space, weights: [Weight]) -> Bool {
  space.places.size <= weights.size and space.free_weight == weights[space.places.size..].sum()
}

// Each weight that no row has taken has little area in what's free.
spec fn leaves_little_area(space: Space, weights: [Weight]) -> Bool {
  space.places.size <= weights.size and every weight in weights[space.places.size..] {
    space.as_free().gives_little_area(weight, space.min_side)
  }
}

proof fn has_one_more_row(
  before: Space,
  after: Space,
  content: Rect,
  weights: [Weight],
  rows: [Row],
  row: Row,
) {
  spec start = before.places.size

  require has_followed(before, content, weights, rows)
  require before.whole == content and before.whole_weight == weights.sum()
  require start + row.size == after.places.size <= weights.size
    and after.places[..start] == before.places

  spec free = before.as_free()
  spec shown = placed(weights[start..after.places.size], after.places[start..])

  require free.has_fair_row(row.edge, shown, after.places[start..])
  require after.as_free() == free.without_row(row.edge, shown.sum())

  require after.min_side == before.min_side and every at in start..after.places.size {
    after.places[at] is not none or free.gives_little_area(weights[at], after.min_side)
  }

  claim has_followed(after, content, weights, rows + [row])

  longest = longest_row_length(content, weights, rows + [row], after.places)
  prove free.is_within(longest_row_length(content, weights, rows, before.places))
  row_keeps_proportion(free, row.edge, shown.sum(), longest)
}
