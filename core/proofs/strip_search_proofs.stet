// The terms and lemmas that show that the search finds strips exactly when there are some. None of
// this runs.

part of strip_search

// The plans are in order, and end by `end`. Each but the first adds a strip that fits to an earlier
// one.
spec fn are_sound(plans: [Plan], end: Int, room: Room) -> Bool {
  plans.size > 0
    and plans[0].prefix.end == 0
    and end <= room.weights.size
    and (every plan in plans {
      plan.prefix.end <= end and plan.prefix.weight == room.weights[..plan.prefix.end].sum()
    })
    and (every at, plan in plans {
      every earlier in 0..at {
        plans[earlier].prefix.end <= plan.prefix.end
          and plans[earlier].prefix.weight <= plan.prefix.weight
      }
    })
    and every at in 1..plans.size {
      plans[at].previous < at
        and room.fits_strip(plans[plans[at].previous].prefix.end, plans[at].prefix.end)
    }
}

// Each prefix up to `end` that could be strips has a plan, but for any weights of 0 at its end.
spec fn are_complete(plans: [Plan], end: Int, room: Room) -> Bool {
  end <= room.weights.size and every size in 0..=end {
    if room.fits_strips_to(size) { has_plan(plans, room.weights[..size].sum()) }
  }
}

spec fn has_plan(plans: [Plan], weight: Int) -> Bool {
  any plan in plans { plan.prefix.weight == weight }
}

// No strip that follows one of the first `count` plans fits if it goes as far as `reach`.
spec fn are_dead_ends(plans: [Plan], count: Int, reach: Int, room: Room) -> Bool {
  count <= plans.size and every at in 0..count { is_dead_end(plans[at].prefix.weight, reach, room) }
}

spec fn is_dead_end(before: Int, reach: Int, room: Room) -> Bool {
  every start in 0..room.weights.size {
    every end in reach..=room.weights.size {
      if room.weights[..start].sum() == before { not room.fits_strip(start, end) }
    }
  }
}

// A strip that follows one of the first `count` plans, up to this much weight, is thick enough.
spec fn are_thick(plans: [Plan], count: Int, weight: Int, room: Room) -> Bool {
  0 <= count <= plans.size
    and every at in 0..count { is_thick(weight - plans[at].prefix.weight, room) }
}

spec fn is_thick(strip_weight: Int, room: Room) -> Bool {
  strip_weight * room.content.height >= room.min_side * room.weights.sum()
}

// Returns the position that follows the first `count` of these.
spec fn after(lightest: [Int], count: Int) -> Int {
  if 0 < count <= lightest.size { lightest[count - 1] + 1 } else { 0 }
}

// Each is the position of the lightest positive weight between the one before it and `end`. Any
// positive weight after the last of them is at least `floor`, and there's none if that's none.
spec fn are_lightest(lightest: [Int], weights: [Int], end: Int, floor: Int?) -> Bool {
  0 <= end <= weights.size
    and (every index, at in lightest {
      0 <= after(lightest, index) <= at < end
        and weights[at] > 0
        and every other in after(lightest, index)..end {
          weights[other] == 0 or weights[other] >= weights[at]
        }
    })
    and every other in after(lightest, lightest.size)..end {
      weights[other] == 0 or (floor is some(least) and weights[other] >= least)
    }
}

proof fn zero_needs_no_plan(plans: [Plan], at: Int, room: Room) {
  require 0 <= at < room.weights.size and room.weights[at] == 0 and are_complete(plans, at, room)
  claim are_complete(plans, at + 1, room)

  prove if room.fits_strips_to(at + 1) { room.fits_strips_to(at) }
}

proof fn sliver_makes_dead_end(plan: Plan, sliver: Int, reach: Int, room: Room) {
  spec weights = room.weights
  spec before = plan.prefix.weight

  require plan.prefix.end <= sliver < reach <= weights.size and weights[sliver] > 0
  require before == weights[..plan.prefix.end].sum()
  require weights[sliver] * room.content.width < room.min_side * (weights[..reach].sum() - before)

  claim is_dead_end(before, reach, room)

  prove every start in 0..weights.size {
    every end in reach..=weights.size {
      if weights[..start].sum() == before { not room.fits_strip(start, end) }
    }
  } by {
    prove start <= sliver
    prove weights[start..end].sum() >= weights[..reach].sum() - before
    prove weights[start..end][sliver - start] == weights[sliver]
  }
}

proof fn nothing_follows_dead_ends(plans: [Plan], at: Int, end: Int, room: Room) {
  require 0 <= at < end <= room.weights.size and room.weights[at] > 0
  require are_complete(plans, at, room) and are_dead_ends(plans, plans.size, at + 1, room)
  claim not room.fits_strips_to(end)
  decreases end

  prove every start in at + 1..end { not room.fits_strips_to(start) } by {
    nothing_follows_dead_ends(plans, at, start, room)
  }
}

// The plans before `first` are dead ends, and a strip after any other would be too thin.
proof fn nothing_ends_here(plans: [Plan], first: Int, at: Int, room: Room) {
  spec weights = room.weights

  require 0 <= at < weights.size and weights[at] > 0 and 0 <= first
  require are_complete(plans, at, room) and are_dead_ends(plans, first, at + 1, room)
  require every thin in first..plans.size {
    not is_thick(weights[..at + 1].sum() - plans[thin].prefix.weight, room)
  }

  claim are_complete(plans, at + 1, room)

  prove every start in 0..=at {
    if room.fits_strips_to(start) { not room.fits_strip(start, at + 1) }
  }
}

// A strip that's thick enough fits if it's the end of one whose lightest weight is no sliver.
proof fn has_no_sliver(from: Int, start: Int, end: Int, lightest: Int, room: Room) {
  spec weights = room.weights

  require 0 <= from <= start < end <= weights.size and weights[end - 1] > 0
  require every at in from..end { weights[at] == 0 or weights[at] >= lightest }
  require lightest * room.content.width
    >= room.min_side * (weights[..end].sum() - weights[..from].sum())
  require is_thick(weights[..end].sum() - weights[..start].sum(), room)

  claim room.fits_strip(start, end)

  prove lightest * room.content.width >= room.min_side * weights[start..end].sum()
}

proof fn plans_one_more(plans: [Plan], plan: Plan, at: Int, room: Room) {
  require 0 <= at < room.weights.size and plan.prefix.end == at + 1
  require plan.prefix.weight == room.weights[..at + 1].sum()
  require are_sound(plans, at, room) and are_complete(plans, at, room)
  require plan.previous < plans.size and room.fits_strip(plans[plan.previous].prefix.end, at + 1)
  claim are_sound(plans + [plan], at + 1, room) and are_complete(plans + [plan], at + 1, room)
}
