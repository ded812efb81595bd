// Finds strips that show every weight, if there are any. strips.stet chooses one strip at a time,
// and so can leave weights that no later strip fits.

import ./options { MinSide }
import ./rect { Rect }
import ./space { Row, is_sliver }
import ./tree { Weight }

// How many strips are compared on each side of the squarest. Comparing all that fit would take
// quadratic time, and gains little.
const choices_each_way = 4

// The weights before `end`, with their total, how many are positive, and the sum of 1 over those.
type Prefix { end: Size = 0, weight: Weight = 0, count: Size = 0, inverses: F64 = 0.0 }

// A prefix that can all be put in strips, the last of which follows the plan at `previous`.
// `stretch` adds up width / height + height / width for its tiles, which is least for squares.
type Plan { prefix: Prefix = Prefix {}, previous: Size = 0, stretch: F64 = 0.0 }

// Returns full-width strips that fit the content area and hold every positive weight, or none if
// there are no such strips. Floating point only chooses among those that fit.
pub fn strips_for_all(content: Rect, weights: [Weight], min_side: MinSide) -> List<Row>? {
  Rect { width, height, .. } = content
  total = weights.sum()

  // A strip of this weight would be as thick as it's long.
  square_weight = F64(total) * F64(width) / F64(height)
  var prefix = Prefix {}, plans: List<Plan> = [Plan {}]

  // A strip that ends with the prefix fits after each plan in `first..last`. It would have a sliver
  // after an earlier one, and be too thin after a later one. From `square` on, its tiles are wide.
  var first = 0, square = 0, last = 0

  // The positions since the plan at `first` whose weights are lighter than all that follow them.
  var lightest = Deque<Size>()

  for at, weight in weights {
    if weight == 0 { continue }
    prefix = Prefix {
      end: at + 1,
      weight: prefix.weight + weight,
      count: prefix.count + 1,
      inverses: prefix.inverses + 1.0 / F64(weight),
    }

    while lightest.last() is some(other) and weights[other] >= weight { lightest.pop_back() }
    lightest.push_back(at)
    while is_sliver(weights[lightest[0]], prefix.weight_after(plans[first]), width, min_side) {
      first += 1
      if first == plans.size { return none }
      while lightest[0] < plans[first].prefix.end { lightest.pop_front() }
    }

    while last < plans.size
        and not is_sliver(prefix.weight_after(plans[last]), total, height, min_side) {
      last += 1
    }

    if first >= last { continue }

    square = max(square, first)
    while square < last and prefix.is_tall_after(plans[square], square_weight) { square += 1 }

    from = max(square - choices_each_way, first)
    to = min(square + choices_each_way, last)
    plans.push(squarest_plan(prefix, plans, from, to, square_weight))
  }

  if plans[plans.size - 1].prefix.weight < total { return none }
  rows_of(plans)
}

fn Prefix.weight_after(self, plan: Plan) -> Weight { @weight - plan.prefix.weight }

// Says whether the average tile of the strip after a plan is taller than it's wide.
fn Prefix.is_tall_after(self, plan: Plan, square_weight: F64) -> Bool {
  F64(@weight_after(plan)) * F64(@count - plan.prefix.count) > square_weight
}

// Returns the squarest way to reach a prefix by one more strip, after a plan in `from..to`.
fn squarest_plan(prefix: Prefix, plans: [Plan], from: Size, to: Size, square_weight: F64) -> Plan {
  var best = Plan { prefix, previous: from, stretch: F64.infinity() }
  for previous in from..to {
    plan = plans[previous]
    weight = F64(prefix.weight_after(plan))
    wideness = square_weight / weight
    tallness = weight * (prefix.inverses - plan.prefix.inverses) / wideness
    stretch = plan.stretch + wideness + tallness
    if stretch < best.stretch { best = Plan { prefix, previous, stretch } }
  }

  best
}

// Returns the strips of the last plan.
fn rows_of(plans: [Plan]) -> List<Row> {
  var rows = List<Row>(), at = plans.size - 1
  while at > 0 {
    previous = plans[at].previous
    rows.push(Row { edge: :top, size: plans[at].prefix.end - plans[previous].prefix.end })
    at = previous
  }

  rows.reversed()
}
