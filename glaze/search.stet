// Looks for whole numbers of steps that meet some limits, by branch and bound. It only
// proposes weights, and the batch module judges them before anyone sees them. It's proved right
// when it says that there are none.
part relaxation, sharing

import big { Integer }
import decimal { split_by_weights }
import ./constraints { Constraint, Region, are_met, rules_out_all, rules_out_region }
import ./simplex { Program, Solution }

pub type Outcome = found(steps: List<Int>) | ruled_out | gave_up

// Whether any mixture meets the limits, however finely it has to be weighed.
pub fn is_possible(limits: [Constraint], ingredients: Size) -> Bool {
  claim every steps: List<Int> {
    if succeeds
        and steps.size == ingredients
        and steps.all(count => count >= 0)
        and are_met(limits, steps) {
      result
    }
  }

  var program = Program(ingredients, limits)
  :impossible(multipliers) = program.solve() else return true
  if not rules_out_all(limits, multipliers, ingredients) { panic("the solver's reason is wrong") }
  false
}

pub const default_max_tries = 2_000

// A try costs more as a recipe grows, so the solver's work is limited too. With a handful of
// limits, this is about ten seconds. A tenth of it loses batches that take a long search to find.
const default_max_work = 50_000_000

// Moves as few steps as it can between ingredients. If it runs out of tries or work, it returns the
// best that it has found.
pub fn nearest(
  limits: [Constraint],
  start: [Int],
  max_tries: Size,
  max_work: Size = default_max_work,
) -> Outcome {
  claim if succeeds and result is :ruled_out {
    every steps: List<Int> { not is_answer(steps, limits, start) }
  }

  nearest_within(Region.up_to(start.sum(), start.size), limits, start, max_tries, max_work)
}

// The same, among just the steps in some bounds. `start` may be outside them.
pub fn nearest_within(
  bounds: Region,
  limits: [Constraint],
  start: [Int],
  max_tries: Size,
  max_work: Size = default_max_work,
) -> Outcome {
  claim if succeeds and result is :ruled_out {
    every steps: List<Int> {
      not (is_answer(steps, limits, start) and bounds.holds(steps))
    }
  }

  var relaxation = Relaxation(limits, start, bounds)
  var pending: List<Region> = [bounds]
  var best = relaxation.round_with_margins(max_tries)
  for _ in 0..max_tries {
    invariant best is not none or holds_every_answer(pending, bounds, limits, start)

    if relaxation.work() > max_work { break }
    region = pending.pop() else break
    match relaxation.try_region(region, best.map(steps => steps_moved(start, steps) - 1)) {
      :whole(steps) => best = steps
      :split(parts) => pending.append(parts)
      :too_far => {}
      :impossible(multipliers) => {
        if not rules_out_region(relaxation.everywhere, multipliers, region) {
          panic("the solver's reason is wrong")
        }
      }
    }
  }

  if best is some(steps) {
    :found(steps)
  } else if pending.is_empty() {
    :ruled_out
  } else {
    :gave_up
  }
}

// Whether the steps share out the same total as `start` does, and meet the limits.
pub spec fn is_answer(steps: [Int], limits: [Constraint], start: [Int]) -> Bool {
  steps.size == start.size
    and steps.all(count => count >= 0)
    and steps.sum() == start.sum()
    and are_met(limits, steps)
}

spec fn holds_every_answer(
  regions: [Region],
  bounds: Region,
  limits: [Constraint],
  start: [Int],
) -> Bool {
  every steps: List<Int> {
    if is_answer(steps, limits, start) and bounds.holds(steps) {
      any region in regions { region.holds(steps) }
    }
  }
}

// The constraints that apply in every region: the batch's size, and then the limits.
pub fn with_total(limits: [Constraint], start: [Int]) -> List<Constraint> {
  claim every steps: List<Int> {
    if is_answer(steps, limits, start) { are_met(result, steps) }
  }

  whole = between(List.filled(start.size, 1), start.sum(), start.sum())
  prove every steps: List<Int> {
    if is_answer(steps, limits, start) { are_met(whole, steps) }
  } by {
    room_at_one_rate(whole[0], 1, steps)
    room_at_one_rate(whole[1], -1, steps)
  }

  whole + limits
}

proof fn room_at_one_rate(constraint: Constraint, rate: Int, steps: [Int]) {
  require every i in 0..steps.size { constraint.rate(i) == rate }
  claim constraint.room(steps) == constraint.constant.value() + rate * steps.sum()

  sum_scaled(range_list(0, steps.size), rate, i => steps[i], i => constraint.rate(i) * steps[i])
}

fn between(rates: [Int], least: Int, most: Int) -> List<Constraint> {
  [
    Constraint {
      rates: rates.map(rate => Integer.from_int(rate)),
      constant: Integer.from_int(-least),
    },
    Constraint {
      rates: rates.map(rate => Integer.from_int(-rate)),
      constant: Integer.from_int(most),
    },
  ]
}

// How much room the steps leave, which is negative if they break the constraint.
pub fn slack(constraint: Constraint, steps: [Int]) -> Integer {
  claim result.value() == constraint.room(steps)

  var total = constraint.constant
  for at, count in steps {
    invariant total.value()
      == constraint.constant.value() + range_list(0, at).sum(i => constraint.rate(i) * steps[i])

    total = total.add(constraint.rates[at].mul_int(count))
  }

  total
}

fn steps_moved(start: [Int], steps: [Int]) -> Int {
  var moved = 0
  for at, count in steps { moved += max(count - start[at], 0) }
  moved
}
