// Looks for whole numbers of steps that meet some limits, by branch and bound. It only
// proposes weights, and the batch module judges them before anyone sees them. It's proved right
// when it says that there are none.
part sharing

import big { Integer }
import decimal { split_by_weights }
import ./constraints { Constraint, Region, are_met, rules_out_all, rules_out_region }
import ./simplex { Program, Solution }

pub type Outcome = found(steps: List<Int>) | ruled_out | gave_up

// Whether any mixture meets the limits, however finely it has to be weighed.
pub fn is_possible(limits: [Constraint], ingredients: Size) -> Bool {
  claim every steps: List<Int> {
    if succeeds
        and steps.size == ingredients
        and steps.all(count => count >= 0)
        and are_met(limits, steps) {
      result
    }
  }

  var program = Program(ingredients, limits)
  :impossible(multipliers) = program.solve() else return true
  if not rules_out_all(limits, multipliers, ingredients) { panic("the solver's reason is wrong") }
  false
}

pub const default_max_tries = 2_000

// A try costs more as a recipe grows, so the solver's work is limited too. With a handful of
// limits, this is about ten seconds. A tenth of it loses batches that take a long search to find.
const default_max_work = 50_000_000

// Moves as few steps as it can between ingredients. If it runs out of tries or work, it returns the
// best that it has found.
pub fn nearest(
  limits: [Constraint],
  start: [Int],
  max_tries: Size,
  max_work: Size = default_max_work,
) -> Outcome {
  claim if succeeds and result is :ruled_out {
    every steps: List<Int> { not is_answer(steps, limits, start) }
  }

  nearest_within(Region.up_to(start.sum(), start.size), limits, start, max_tries, max_work)
}

// The same, among just the steps in some bounds. `start` may be outside them.
pub fn nearest_within(
  bounds: Region,
  limits: [Constraint],
  start: [Int],
  max_tries: Size,
  max_work: Size = default_max_work,
) -> Outcome {
  claim if succeeds and result is :ruled_out {
    every steps: List<Int> {
      not (is_answer(steps, limits, start) and bounds.holds(steps))
    }
  }

  var region = bounds
  everywhere = with_total(limits, start)
  var program = program_for(everywhere, start, region)
  var pending: List<Region> = [region]
  var best = round_with_margins(copy program, limits, start, max_tries)
  for _ in 0..max_tries {
    invariant best is not none or holds_every_answer(pending, bounds, limits, start)

    if program.work > max_work { break }
    next = pending.pop() else break
    change_region(edit program, region, next)
    region = next

    solution = solve_within(edit program, everywhere, region) else continue
    if best is some(steps) and not may_beat(solution, steps_moved(start, steps)) { continue }
    shares = shares_of(solution, start)
    if shares.find_where(share => not share.rest.is_zero()) is some(at) {
      pending.append(split(region, at, shares[at], solution.denominator))
    } else {
      best = shares.map(share => share.whole)
    }
  }

  if best is some(steps) {
    :found(steps)
  } else if pending.is_empty() {
    :ruled_out
  } else {
    :gave_up
  }
}

// Whether the steps share out the same total as `start` does, and meet the limits.
pub spec fn is_answer(steps: [Int], limits: [Constraint], start: [Int]) -> Bool {
  steps.size == start.size
    and steps.all(count => count >= 0)
    and steps.sum() == start.sum()
    and are_met(limits, steps)
}

spec fn holds_every_answer(
  regions: [Region],
  bounds: Region,
  limits: [Constraint],
  start: [Int],
) -> Bool {
  every steps: List<Int> {
    if is_answer(steps, limits, start) and bounds.holds(steps) {
      any region in regions { region.holds(steps) }
    }
  }
}

// The constraints that apply in every region: the batch's size, and then the limits.
pub fn with_total(limits: [Constraint], start: [Int]) -> List<Constraint> {
  claim every steps: List<Int> {
    if is_answer(steps, limits, start) { are_met(result, steps) }
  }

  whole = between(List.filled(start.size, 1), start.sum(), start.sum())
  prove every steps: List<Int> {
    if is_answer(steps, limits, start) { are_met(whole, steps) }
  } by {
    room_at_one_rate(whole[0], 1, steps)
    room_at_one_rate(whole[1], -1, steps)
  }

  whole + limits
}

proof fn room_at_one_rate(constraint: Constraint, rate: Int, steps: [Int]) {
  require every i in 0..steps.size { constraint.rate(i) == rate }
  claim constraint.room(steps) == constraint.constant.value() + rate * steps.sum()

  sum_scaled(range_list(0, steps.size), rate, i => steps[i], i => constraint.rate(i) * steps[i])
}

// Returns none only if nothing in the region meets the constraints.
fn solve_within(edit program: Program, everywhere: [Constraint], region: Region) -> Solution? {
  claim if succeeds and result is none {
    every steps: List<Int> { not (region.holds(steps) and are_met(everywhere, steps)) }
  }

  match program.solve() {
    :solved(solution) => solution
    :impossible(multipliers) => {
      if not rules_out_region(everywhere, multipliers.last_items(everywhere.size), region) {
        panic("the solver's reason is wrong")
      }

      none
    }
  }
}

// Finds a first answer by rounding the best solution, and aiming further inside each limit that the
// rounding broke. Without one, branching can trade two similar materials a step at a time until the
// tries run out. A margin more than doubles each time, so it soon outgrows any rounding error.
fn round_with_margins(
  take program: Program,
  limits: [Constraint],
  start: [Int],
  max_tries: Size,
) -> List<Int>? {
  first_limit = program.constraint_count() - limits.size
  var margins = List.filled(limits.size, Integer.from_int(0))
  for _ in 0..max_tries {
    :solved(solution) = program.solve() else break
    steps = rounded(shares_of(solution, start), start.sum())
    broken = limits.find_where(limit => slack(limit, steps).sign() < 0) else return steps
    extra = margins[broken].sub(slack(limits[broken], steps))
    margins[broken] = margins[broken].add(extra)
    program.loosen(first_limit + broken, extra.neg())
  }

  none
}

// Rounds down, and gives the steps that are left over to the shares that lost the most.
fn rounded(shares: [MixedNumber], total: Int) -> List<Int> {
  var steps = shares.map(share => share.whole)
  var order = List.filled_by(shares.size, at => at)
  order.sort_with((a, b) => shares[a].rest.compare(shares[b].rest) > 0)
  left_over = total - steps.sum()
  for at in order[..left_over] { steps[at] += 1 }
  steps
}

// An ingredient's steps in a solution, which needn't be whole. `rest` is over its denominator.
data MixedNumber { whole: Int, rest: Integer }

// Returns the parts on either side of a share. The nearer comes last, so that it's tried first.
fn split(
  region: Region,
  ingredient: Int,
  share: MixedNumber,
  denominator: Integer,
) -> List<Region> {
  claim result.size == 2
  claim every steps: List<Int> {
    if region.holds(steps) { result[0].holds(steps) or result[1].holds(steps) }
  }

  var below = region, above = region
  below.most[ingredient] = share.whole
  above.fewest[ingredient] = share.whole + 1
  if share.rest.mul_int(2).compare(denominator) < 0 { [above, below] } else { [below, above] }
}

// The variables are the steps added to each ingredient, and then the steps taken from each. The
// region's constraints come first, two for each ingredient, where `change_region` expects them.
// The limits come last.
fn program_for(everywhere: [Constraint], start: [Int], region: Region) -> Program {
  var constraints = List<Constraint>()
  for at in 0..start.size {
    only_this = List.filled_by(start.size, i => if i == at { 1 } else { 0 })
    constraints.append(between(only_this, region.fewest[at], region.most[at]))
  }

  // The solver would otherwise try each ingredient that has to stay at 0, and then take it out
  // again.
  stays_out = List.filled_by(start.size, at => start[at] == 0 and region.most[at] == 0)
  for constraint in everywhere {
    rates = List.filled_by(start.size, at => if stays_out[at] {
      Integer.from_int(0)
    } else {
      constraint.rates[at]
    })

    constraints.push(Constraint { ..constraint, rates })
  }

  Program(2 * start.size, constraints.map(constraint => in_changes(constraint, start)))
}

fn change_region(edit program: Program, from: Region, to: Region) {
  for at in 0..to.fewest.size {
    program.loosen(2 * at, Integer.from_int(from.fewest[at] - to.fewest[at]))
    program.loosen(2 * at + 1, Integer.from_int(to.most[at] - from.most[at]))
  }
}

fn between(rates: [Int], least: Int, most: Int) -> List<Constraint> {
  [
    Constraint {
      rates: rates.map(rate => Integer.from_int(rate)),
      constant: Integer.from_int(-least),
    },
    Constraint {
      rates: rates.map(rate => Integer.from_int(-rate)),
      constant: Integer.from_int(most),
    },
  ]
}

// Restates a constraint on the steps as one on what's added to `start` and taken from it.
fn in_changes(constraint: Constraint, start: [Int]) -> Constraint {
  constant = slack(constraint, start)
  Constraint { rates: constraint.rates + constraint.rates.map(rate => rate.neg()), constant }
}

// How much room the steps leave, which is negative if they break the constraint.
pub fn slack(constraint: Constraint, steps: [Int]) -> Integer {
  claim result.value() == constraint.room(steps)

  var total = constraint.constant
  for at, count in steps {
    invariant total.value()
      == constraint.constant.value() + range_list(0, at).sum(i => constraint.rate(i) * steps[i])

    total = total.add(constraint.rates[at].mul_int(count))
  }

  total
}

fn shares_of(solution: Solution, start: [Int]) -> List<MixedNumber> {
  List.filled_by(start.size, at => {
    change = solution.values[at].sub(solution.values[start.size + at])
    division = change.div_rem_floor(solution.denominator) else panic("a denominator is positive")
    whole_change = division.quotient.to_int() else panic("a change is no larger than the batch")
    MixedNumber { whole: start[at] + whole_change, rest: division.remainder }
  })
}

fn steps_moved(start: [Int], steps: [Int]) -> Int {
  var moved = 0
  for at, count in steps { moved += max(count - start[at], 0) }
  moved
}

// The cost counts each step twice: where it's taken from and where it's added.
fn may_beat(solution: Solution, moved: Int) -> Bool {
  solution.cost.compare(solution.denominator.mul_int(moved - 1).mul_int(2)) <= 0
}
