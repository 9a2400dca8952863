// Looks for a match by Newton's method, for a fit whose rounds are slow.
//
// A round moves one margin at a time. When two groupings nearly repeat each other, each undoes most
// of what the other did, and the few records that tell them apart barely move. This search moves
// all the factors at once. A weight is still its start times a factor for each of its groups, held
// to its range, so a match is still the raking answer.
//
// The weights that it wants are at the lowest point of a convex function of the pulls, whose slope
// for each group is that group's total less its aim. So each step goes downhill on that function.
//
// If no weights have the exact aims, there would be no lowest point. So a group's aim gives way as
// it's pulled harder, by up to nearly the tolerance.

import ./by_group { ByGroup, combine, dot, is_by_group, largest_gap, plus }
import ./problem { Problem }
import ./response { Response }
import ./scaling { Range, are_finite, are_in_range, capped }
import ./tangles

// A round costs about as much as this many passes over the records. The search keeps to that pace,
// so one that gets nowhere only doubles the time that the fit takes.
const passes_per_round = 10

// What it costs to work out a Point, and to try to rule out a match, in passes.
const point_passes = 3
const ruling_passes = 4

// That's enough tries to make a step 10^11 times longer or shorter.
const max_probes = 20

// A step's linear model is solved until this share of the gap is left.
const unsolved_share = 0.03

// Each group resists a step by this share of the gap, which keeps the steps short while it's wide.
const damping = 0.01

// A gap this small may be nothing but rounding.
const rounding = 10.0 * F64.epsilon()

// An aim gives way by at most this share of the tolerance, so the lowest point is safely a match.
const leeway = 0.99

// An aim has given most of its way at this pull. It's large, so that aims that can be met barely
// do.
const hard_pull = 10.0

// What the search is for. `origin` has the logarithms of the uncapped weights that it set out from.
data Goal { problem: read Problem, aims: read ByGroup, tolerance: F64, origin: List<F64> }

spec fn Goal.is_well_formed(self) -> Bool {
  @problem.is_well_formed()
    and is_by_group(@aims, @problem.margins)
    and @origin.size == @problem.ranges.size
}

// The weights at some pulls. `totals_with_give` has what each group weighs, plus the amount by
// which its aim has given way.
data Point {
  pulls: ByGroup,
  uncapped: List<F64>,
  weights: List<F64>,
  totals_with_give: ByGroup,
  is_match: Bool,
}

spec fn Point.is_for(self, problem: Problem) -> Bool {
  is_by_group(@pulls, problem.margins)
    and is_by_group(@totals_with_give, problem.margins)
    and @uncapped.size == problem.ranges.size
    and are_in_range(@weights, problem.ranges)
}

// It's over once it has shown that there's no match, or can get no nearer to one.
pub type Search { goal: Goal, point: Point, passes: F64, pub readonly is_over: Bool }

pub spec fn Search.is_for(self, problem: Problem) -> Bool {
  identical(@goal.problem, problem) and @goal.is_well_formed() and @point.is_for(problem)
}

pub fn Search.new(
  problem: Problem,
  aims: ByGroup,
  tolerance: F64,
  take uncapped: List<F64>,
) -> Search {
  proved require problem.is_well_formed(), is_by_group(aims, problem.margins)
  proved require uncapped.size == problem.ranges.size

  claim result.is_for(problem)

  goal = Goal { problem, aims, tolerance, origin: uncapped.map(weight => weight.ln()) }
  Search {
    point: goal.point_at(by_group.zeros(problem.margins)),
    goal,
    passes: 0.0,
    is_over: false,
  }
}

// Takes a step, unless the search has used up what the fit's `rounds` so far allow it. Returns the
// weights if they're then within the tolerance of the aims.
pub fn Search.advance(edit self, rounds: Int) -> List<F64>? {
  proved require @is_for(@goal.problem)

  claim @is_for(old @goal.problem)
  claim if result is some(weights) { are_in_range(weights, @goal.problem.ranges) }

  allowance = F64(passes_per_round) * F64(rounds)
  if @is_over or @passes > allowance { return none }

  gap = largest_gap(@point.totals_with_give, @goal.aims)
  (direction, passes) = @goal.response_at(@point, gap).solve(
    @point.totals_with_give,
    @goal.aims,
    unsolved_share * gap,
    (allowance / 2.0).to_int_clamped(0, Size.max_items()),
  )

  @passes += F64(passes + ruling_passes)

  // With no lowest point, the pulls grow in a direction that shows as much.
  if @goal.is_ruled_out_by(direction) or @goal.is_ruled_out_by(@point.pulls) {
    @is_over = true
    return none
  }

  @is_over = not @descend(direction) or gap < rounding
  if @point.is_match { @point.weights } else { none }
}

// Moves along `direction` until the slope has eased, but not past the lowest point unless it finds
// a match there. Returns whether it moved.
fn Search.descend(edit self, direction: ByGroup) -> Bool {
  proved require @is_for(@goal.problem), is_by_group(direction, @goal.problem.margins)

  claim @is_for(old @goal.problem)

  start = copy @point.pulls
  first_slope = @goal.slope(@point, direction)
  if not first_slope < 0.0 { return false }

  var downhill = Probe { length: 0.0, slope: first_slope }, uphill: Probe? = none, length = 1.0
  for _ in 0..max_probes {
    @passes += F64(point_passes)
    point = @goal.point_at(plus(start, direction, length))
    slope = @goal.slope(point, direction)
    if slope <= 0.0 or point.is_match {
      @point = point
      if @point.is_match or slope >= first_slope / 2.0 { return true }
      downhill = Probe { length, slope }
    } else {
      uphill = Probe { length, slope }
    }

    length = if uphill is some(beyond) { between(downhill, beyond) } else { 4.0 * length }
  }

  downhill.length > 0.0
}

// The slope at some length of step.
data Probe { length: F64, slope: F64 }

// Returns the length at which the slope would be zero if it rose evenly, kept away from the ends.
fn between(downhill: Probe, uphill: Probe) -> F64 {
  share = downhill.slope / (downhill.slope - uphill.slope)
  downhill.length + (uphill.length - downhill.length) * min(share.max_ignoring_nan(0.25), 0.95)
}

fn Goal.point_at(self, take pulls: ByGroup) -> Point {
  proved require @is_well_formed(), is_by_group(pulls, @problem.margins)

  claim result.is_for(@problem)

  Problem { margins, ranges, .. } = @problem
  sums = by_group.spread(margins, pulls, ranges.size)
  uncapped = List.filled_by(ranges.size, record => {
    weight = (@origin[record] + sums[record]).exp()
    if weight.is_finite() { weight } else { F64.max_value() }
  })

  weights = capped(uncapped, ranges)
  achieved = by_group.totals(margins, weights)
  given = combine(@aims, pulls, (aim, pull) => aim * @give(pull))
  is_match = largest_gap(achieved, @aims) <= @tolerance
  Point { pulls, uncapped, weights, totals_with_give: plus(achieved, given), is_match }
}

// The share by which an aim gives way to a pull, and how fast that changes.
fn Goal.give(self, pull: F64) -> F64 { leeway * @tolerance * pull / pull.hypot(hard_pull) }

fn Goal.give_rate(self, pull: F64) -> F64 {
  leeway * @tolerance * hard_pull.powi(2) / pull.hypot(hard_pull).powi(3)
}

fn Goal.slope(self, point: Point, direction: ByGroup) -> F64 {
  proved require @is_well_formed(), point.is_for(@problem), is_by_group(direction, @problem.margins)

  dot(direction, plus(point.totals_with_give, @aims, -1.0))
}

fn Goal.response_at(self, point: Point, gap: F64) -> Response {
  proved require @is_well_formed(), point.is_for(@problem)

  claim result.is_well_formed(), identical(result.margins, @problem.margins)

  Problem { margins, ranges, .. } = @problem
  Response {
    margins,
    record_rates: List.filled_by(ranges.size, at => rate(point.uncapped[at], ranges[at], gap)),
    group_rates: combine(
      @aims,
      point.pulls,
      (aim, pull) => aim * (damping * gap + @give_rate(pull)),
    ),
  }
}

// How fast a weight responds to a pull. One that's held at a cap doesn't, until it comes free. But
// a step that ignored those that are about to would be cut short by the first, so they count in
// part.
fn rate(uncapped: F64, range: Range, gap: F64) -> F64 {
  proved require range.is_usable()

  if range.low == range.high { return 0.0 }
  weight = range.hold(uncapped)
  if weight == uncapped { return weight }
  weight / (1.0 + ((uncapped / weight).ln() / gap).powi(2))
}

fn Goal.is_ruled_out_by(self, pulls: ByGroup) -> Bool {
  proved require @is_well_formed(), is_by_group(pulls, @problem.margins)

  tangles.rules_out(@problem.margins, @problem.ranges, @aims, pulls, leeway * @tolerance)
}
