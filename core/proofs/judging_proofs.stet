// The terms that say when one group is cut afresh. None of this runs.

part of judging

type Outcome { cuts: Cuts, tiles: List<Tile> }

// Returns what comes of following some cuts. It only stands in for `Cuts.follow`, which a claim
// can't call because it edits them.
fn outcome_of(was: Cuts, interior: Interior) -> Outcome? {
  proved require interior.can_be_divided()

  var cuts = copy was
  tiles = cuts.follow(interior)
  Outcome { cuts, tiles }
}

// A group's tiles hide no more than a fresh cut would, beyond the allowance. It's cut afresh
// exactly when the cuts that it had would hide more, and its tiles and cuts are otherwise what
// comes of those.
pub spec fn is_judged(
  tiles: [Tile],
  now: Cuts,
  is_recut: Bool,
  was: Cuts,
  interior: Interior,
) -> Bool {
  if not interior.can_be_divided() { return false }

  kept = outcome_of(was, interior) else return false
  fresh = outcome_of(Cuts(), interior)
  fresh_hides = if fresh is some(outcome) { hidden_in(outcome.tiles) } else { 0 }
  limit = 100 * fresh_hides + interior.options.allowance * interior.weight()
  chosen = if is_recut { fresh } else { some(kept) }
  100 * hidden_in(tiles) <= limit
    and is_recut == (100 * hidden_in(kept.tiles) > limit)
    and chosen is some(outcome)
    and tiles == outcome.tiles
    and now == outcome.cuts
}
