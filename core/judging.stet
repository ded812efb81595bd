// Decides whether a group keeps its old cuts, or is cut afresh.

part proofs/judging_proofs

import ./cuts { Cuts }
import ./interior { Interior }
import ./options { Allowance }
import ./tile { Tile, hidden_in }
import ./tree { Weight }

// Returns the tiles in a group, and whether its cuts hid so much that fresh ones replaced them.
pub fn follow_or_replace(edit cuts: Cuts, interior: Interior) -> (List<Tile>, Bool) {
  spec tiles = result.0
  spec is_recut = result.1

  proved require interior.can_be_divided() and cuts.suit(interior.options.tiling)
  claim is_judged(tiles, cuts, is_recut, old cuts, interior)
  claim if is_recut or (old cuts.rows).is_empty() { interior.has_its_room_used(tiles) }
  claim if is_recut { interior.options.allowance < 100 } else { cuts.extends(old cuts) }
  claim cuts.suit(interior.options.tiling) and cuts.have_made(tiles, interior)

  kept = cuts.follow(interior)

  // A fresh cut can show no more than these hide, so most groups needn't try one.
  hidden = remainder_weight(kept)
  weight = interior.children.sum(child => interior.weights[Int(child)])
  allowance = interior.options.allowance
  if is_allowed(hidden, weight, allowance) { return (kept, false) }

  var fresh_cuts = Cuts()
  fresh = fresh_cuts.follow(interior)
  if is_allowed(hidden - remainder_weight(fresh), weight, allowance) { return (kept, false) }

  cuts = fresh_cuts
  (fresh, true)
}

fn remainder_weight(tiles: [Tile]) -> Int {
  claim result == hidden_in(tiles)

  tiles.sum(tile => if tile.kind is :remainder(_) { tile.weight } else { 0 })
}

fn is_allowed(hidden: Int, group_weight: Weight, allowance: Allowance) -> Bool {
  i128(hidden) * 100 <= i128(group_weight) * allowance
}
