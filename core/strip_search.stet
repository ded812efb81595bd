// Finds strips that show every weight, if there are any. strips.stet chooses one strip at a time,
// and so can leave weights that no later strip fits.

part proofs/strip_search_proofs

import ./options { MinSide }
import ./proofs/room_terms { Room }
import ./rect { Rect }
import ./space { Row, is_too_short, is_too_thin }
import ./tree { Weight }

// How many strips are compared on each side of the squarest. Comparing all that fit would take
// quadratic time, and gains little.
const choices_each_way = 4

// The weights before `end`, with their total, how many are positive, and the sum of 1 over those.
type Prefix { end: Size = 0, weight: Weight = 0, count: Size = 0, inverses: F64 = 0.0 }

// A prefix that can all be put in strips, the last of which follows the plan at `previous`.
// `stretch` adds up width / height + height / width for its tiles, which is least for squares.
type Plan { prefix: Prefix = Prefix {}, previous: Size = 0, stretch: F64 = 0.0 }

// Returns full-width strips that fit the content area and hold every positive weight, or none if
// there are no such strips. Floating point only chooses among those that fit.
pub fn strips_for_all(content: Rect, weights: [Weight], min_side: MinSide) -> List<Row>? {
  spec room = Room { content, weights, min_side }
  claim if result is some(rows) { room.fits_rows(0, rows) }
  claim result is not none or not room.fits_strips_to(weights.size)

  Rect { width, height, .. } = content
  total = weights.sum()

  // A strip of this weight would be as thick as it's long.
  square_weight = F64(total) * F64(width) / F64(height)
  var prefix = Prefix {}, plans: List<Plan> = [Plan {}]

  // A strip that ends with the prefix fits after each plan in `first..last`. After an earlier one,
  // a tile would be too short, and after a later one, the strip would be too thin. From `square`
  // on, its tiles are wide.
  var first = 0, square = 0, last = 0

  // The positions whose weights are lighter than all that follow them. The one at `front` is the
  // earliest since the plan at `first`, and so is the lightest in the longest strip.
  var lightest = List<Size>(), front = 0

  for at, weight in weights {
    invariant prefix.weight == weights[..at].sum()
    invariant 0 <= first < plans.size and 0 <= square <= last
    invariant are_sound(plans, at, room) and are_complete(plans, at, room)
    invariant are_dead_ends(plans, first, at, room) and are_thick(plans, last, prefix.weight, room)
    invariant are_lightest(lightest, weights, at, none) and 0 <= front <= lightest.size

    if weight == 0 {
      proof zero_needs_no_plan(plans, at, room)
      continue
    }

    prefix = Prefix {
      end: at + 1,
      weight: prefix.weight + weight,
      count: prefix.count + 1,
      inverses: prefix.inverses + 1.0 / F64(weight),
    }

    spec was = lightest
    while lightest.last() is some(other) and weights[other] >= weight {
      invariant are_lightest(lightest, weights, at, weight) and lightest.is_prefix_of(was)

      lightest.pop()
    }

    front = min(front, lightest.size)
    lightest.push(at)
    prove are_lightest(lightest, weights, at + 1, none)
    while is_too_short(
      weights[lightest[front]],
      prefix.weight_after(plans[first]),
      width,
      min_side,
    ) {
      invariant 0 <= first < plans.size and are_dead_ends(plans, first, at + 1, room)
      invariant after(lightest, front) <= plans[first].prefix.end <= lightest[front]

      proof sliver_makes_dead_end(plans[first], lightest[front], at + 1, room)
      first += 1
      if first == plans.size {
        proof nothing_follows_dead_ends(plans, at, weights.size, room)
        return none
      }

      while lightest[front] < plans[first].prefix.end { front += 1 }
    }

    while last < plans.size
        and not is_too_thin(prefix.weight_after(plans[last]), total, height, min_side) {
      invariant are_thick(plans, last, prefix.weight, room)

      last += 1
    }

    if first >= last {
      proof nothing_ends_here(plans, first, at, room)
      continue
    }

    square = max(square, first)
    while square < last and prefix.is_tall_after(plans[square], square_weight) { square += 1 }

    from = max(square - choices_each_way, first)
    to = min(square + choices_each_way, last)
    plan = squarest_plan(prefix, plans, from, to, square_weight)
    spec start = plans[plan.previous].prefix.end
    proof has_no_sliver(plans[first].prefix.end, start, at + 1, weights[lightest[front]], room)
    proof plans_one_more(plans, plan, at, room)
    plans.push(plan)
  }

  if plans[plans.size - 1].prefix.weight < total { return none }
  rows_of(plans, proof_only(room))
}

fn Prefix.weight_after(self, plan: Plan) -> Weight { @weight - plan.prefix.weight }

// Says whether the average tile of the strip after a plan is taller than it's wide.
fn Prefix.is_tall_after(self, plan: Plan, square_weight: F64) -> Bool {
  F64(@weight_after(plan)) * F64(@count - plan.prefix.count) > square_weight
}

// Returns the squarest way to reach a prefix by one more strip, after a plan in `from..to`.
fn squarest_plan(prefix: Prefix, plans: [Plan], from: Size, to: Size, square_weight: F64) -> Plan {
  claim identical(result.prefix, prefix)
    and (result.previous == from or from <= result.previous < to)

  var best = Plan { prefix, previous: from, stretch: F64.infinity() }
  for previous in from..to {
    plan = plans[previous]
    weight = F64(prefix.weight_after(plan))
    wideness = square_weight / weight
    tallness = weight * (prefix.inverses - plan.prefix.inverses) / wideness
    stretch = plan.stretch + wideness + tallness
    if stretch < best.stretch { best = Plan { prefix, previous, stretch } }
  }

  best
}

// Returns the strips of the last plan.
fn rows_of(plans: [Plan], room: ProofOnly<Room>) -> List<Row> {
  proved require are_sound(plans, room.weights.size, room)
  proved require plans[plans.size - 1].prefix.weight == room.weights.sum()
  claim room.fits_rows(0, result)

  var rows = List<Row>(), at = plans.size - 1
  while at > 0 {
    invariant 0 <= at < plans.size and room.fits_rows(plans[at].prefix.end, rows.reversed())

    previous = plans[at].previous
    rows.push(Row { edge: :top, size: plans[at].prefix.end - plans[previous].prefix.end })
    at = previous
  }

  rows.reversed()
}
