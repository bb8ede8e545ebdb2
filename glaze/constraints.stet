// Linear constraints on whole numbers, and the proved checks that say when nothing can meet them.
// The solver only proposes the multipliers, so a slip in it can't rule out a glaze that passes.
import big { Integer, Nat }
import ./catalog { Weight }
import ./limits { Judge }
import ./linear { Condition, floor_quotient }

// That constant + the sum of rates[i] * x[i] isn't negative.
pub data Constraint { rates: List<Integer>, constant: Integer }

pub spec fn Constraint.rate(self, at: Int) -> Int {
  if 0 <= at < @rates.size { @rates[at].value() } else { 0 }
}

pub spec fn Constraint.room(self, steps: [Int]) -> Int {
  @constant.value() + range_list(0, steps.size).sum(i => @rate(i) * steps[i])
}

pub spec fn are_met(constraints: [Constraint], steps: [Int]) -> Bool {
  every constraint in constraints { constraint.room(steps) >= 0 }
}

// Some weights, and how many steps of the scale make each. A step is in a Weight's smallest units.
pub data Weighing { weights: List<Weight>, steps: List<Int>, step: Int }

pub spec fn Weighing.is_exact(self) -> Bool {
  @step > 0
    and @steps.size == @weights.size
    and every i, count in @steps { count >= 0 and count * @step == @weights[i].units }
}

// Restates the limits for the search, which counts in steps.
pub fn constraints_of(judge: Judge) -> List<Constraint> {
  claim every weighing: Weighing {
    if weighing.is_exact() and judge.allows(weighing.weights) { are_met(result, weighing.steps) }
  }

  // Any mixture is in whole steps of a Weight's smallest unit.
  claim every mixture: List<Weight> {
    if judge.allows(mixture) { are_met(result, mixture.map(weight => weight.units)) }
  } by {
    spec units = mixture.map(weight => weight.units)
    prove Weighing { weights: mixture, steps: units, step: 1 }.is_exact()
  }

  judge.conditions().map(in_lowest_terms)
}

// Restates a condition on weights as a constraint on their steps, of whatever size. Dividing out
// the rates' common factor keeps the solver's numbers short.
pub fn in_lowest_terms(condition: Condition) -> Constraint {
  claim result.rates.size == condition.amount.rates.size
  claim follows_from(result, condition)

  var common = Nat.zero()
  for rate in condition.amount.rates { common = common.gcd(rate.magnitude) }
  divisor = if common.is_zero() { Integer.from_int(1) } else { common.to_integer() }

  // The rates divide exactly, but gcd isn't proved. Rounding up could only loosen the constraint.
  reduced = Constraint {
    rates: condition.amount.rates.map(rate => floor_quotient(rate.neg(), divisor).neg()),
    constant: Integer.from_int(if condition.least > 0 { -1 } else { -condition.least }),
  }

  prove every weighing: Weighing {
    if weighing.is_exact() and condition.holds(weighing.weights) {
      reduced.room(weighing.steps) >= 0
    }
  } by {
    reducing_loses_nothing(condition, reduced, divisor.value(), weighing)
  }

  reduced
}

// Whether any weights that meet the condition have steps that meet the constraint.
pub spec fn follows_from(constraint: Constraint, condition: Condition) -> Bool {
  every weighing: Weighing {
    if weighing.is_exact() and condition.holds(weighing.weights) {
      constraint.room(weighing.steps) >= 0
    }
  }
}

proof fn reducing_loses_nothing(
  condition: Condition,
  reduced: Constraint,
  divisor: Int,
  weighing: Weighing,
) {
  require divisor > 0, weighing.is_exact(), condition.holds(weighing.weights)
  require every i in 0..weighing.steps.size {
    reduced.rate(i) * divisor >= condition.amount.rate(i)
  }

  require reduced.constant.value() == if condition.least > 0 { -1 } else { -condition.least }
  claim reduced.room(weighing.steps) >= 0

  spec (weights, steps, step) = (weighing.weights, weighing.steps, weighing.step)
  spec all = range_list(0, steps.size)

  sum_le(
    all,
    i => condition.amount.rate(i) * weights[i].units,
    i => reduced.rate(i) * divisor * weights[i].units,
  )
  sum_scaled(
    all,
    divisor * step,
    i => reduced.rate(i) * steps[i],
    i => reduced.rate(i) * divisor * weights[i].units,
  )
}

// Adds up multiples of the constraints. Whatever meets them all meets their sum too.
fn combine(constraints: [Constraint], multipliers: [Integer], width: Size) -> Constraint {
  claim result.rates.size == width
  claim every steps: List<Int> {
    if steps.size == width and are_met(constraints, steps) { result.room(steps) >= 0 }
  }

  var total = Constraint {
    rates: List.filled(width, Integer.from_int(0)),
    constant: Integer.from_int(0),
  }

  for at, constraint in constraints {
    invariant total.rates.size == width
    invariant every steps: List<Int> {
      if steps.size == width and are_met(constraints, steps) { total.room(steps) >= 0 }
    }

    if multipliers[at].sign() > 0 { total = total.plus(constraint, multipliers[at]) }
  }

  total
}

fn Constraint.plus(self, other: Constraint, times: Integer) -> Constraint {
  claim result.rates.size == @rates.size
  claim every steps: List<Int> {
    if steps.size == @rates.size {
      result.room(steps) == @room(steps) + other.room(steps) * times.value()
    }
  } by {
    rates_add(result, self, other, times.value(), steps, steps.size)
  }

  Constraint {
    rates: List.filled_by(@rates.size, i => @rates[i].add(other.rates[i].mul(times))),
    constant: @constant.add(other.constant.mul(times)),
  }
}

proof fn rates_add(
  total: Constraint,
  a: Constraint,
  b: Constraint,
  times: Int,
  steps: [Int],
  count: Int,
) {
  require 0 <= count <= steps.size
  require every i in 0..count { total.rate(i) == a.rate(i) + b.rate(i) * times }
  claim range_list(0, count).sum(i => total.rate(i) * steps[i])
    == range_list(0, count).sum(i => a.rate(i) * steps[i])
      + range_list(0, count).sum(i => b.rate(i) * steps[i]) * times

  if count > 0 { rates_add(total, a, b, times, steps, count - 1) }
}

// Whether the multipliers show that no amounts of the ingredients meet the constraints.
pub fn rules_out_all(constraints: [Constraint], multipliers: [Integer], ingredients: Size) -> Bool {
  claim every steps: List<Int> {
    if result and steps.size == ingredients and steps.all(count => count >= 0) {
      not are_met(constraints, steps)
    }
  }

  total = combine(constraints, multipliers, ingredients)
  zero = Integer.from_int(0)
  total.constant.compare(zero) < 0 and total.rates.all(rate => rate.compare(zero) <= 0)
}

// Bounds on each ingredient's steps.
pub data Region { fewest: List<Int>, most: List<Int> }

pub fn Region.up_to(most: Int, ingredients: Size) -> Region {
  Region { fewest: List.filled(ingredients, 0), most: List.filled(ingredients, most) }
}

pub spec fn Region.holds(self, steps: [Int]) -> Bool {
  @fewest.size == steps.size
    and @most.size == steps.size
    and every i, count in steps { @fewest[i] <= count <= @most[i] }
}

pub fn Region.contains(self, steps: [Int]) -> Bool {
  claim result == @holds(steps)

  @fewest.size == steps.size
    and @most.size == steps.size
    and every i in 0..steps.size { @fewest[i] <= steps[i] <= @most[i] }
}

// Whether the multipliers show that no steps in the region meet the constraints.
pub fn rules_out_region(constraints: [Constraint], multipliers: [Integer], region: Region) -> Bool {
  claim every steps: List<Int> {
    if result and region.holds(steps) { not are_met(constraints, steps) }
  }

  total = combine(constraints, multipliers, region.fewest.size)
  total.most_room(region).compare(Integer.from_int(0)) < 0
}

// The sum of some amounts' sizes, over another amount. Each amount is a constraint's room.
pub data Ratio { terms: List<Constraint>, denominator: Constraint }

pub spec fn Ratio.numerator(self, steps: [Int]) -> Int {
  @terms.sum(term => term.room(steps).abs())
}

pub spec fn Ratio.is_at_most(self, steps: [Int], cutoff: Int, unit: Int) -> Bool {
  unit * @numerator(steps) <= cutoff * @denominator.room(steps)
}

// Whether no steps in the region meet the constraints with a ratio of cutoff / unit or less. A
// term's size is at least the term times sign / unit, which gives one more linear constraint.
pub fn rules_out_ratio(
  constraints: [Constraint],
  multipliers: [Integer],
  region: Region,
  ratio: Ratio,
  signs: [Int],
  cutoff: Integer,
  unit: Int,
) -> Bool {
  claim every steps: List<Int> {
    if result and region.holds(steps) and are_met(constraints, steps) {
      not ratio.is_at_most(steps, cutoff.value(), unit)
    }
  }

  var total = combine(constraints, multipliers, region.fewest.size).plus(ratio.denominator, cutoff)
  for at, term in ratio.terms {
    invariant total.rates.size == region.fewest.size
    invariant every steps: List<Int> {
      if region.holds(steps) and are_met(constraints, steps) {
        total.room(steps)
          >= cutoff.value() * ratio.denominator.room(steps)
            - unit * ratio.terms[..at].sum(done => done.room(steps).abs())
      }
    }

    if not (-unit <= signs[at] <= unit) { return false }
    total = total.plus(term, Integer.from_int(signs[at]))
  }

  total.most_room(region).compare(Integer.from_int(0)) < 0
}

fn Constraint.most_room(self, region: Region) -> Integer {
  claim every steps: List<Int> {
    if steps.size == @rates.size and region.holds(steps) { @room(steps) <= result.value() }
  }

  var room = @constant
  for at, rate in @rates {
    invariant every steps: List<Int> {
      if steps.size == @rates.size and region.holds(steps) {
        @constant.value() + range_list(0, at).sum(i => @rate(i) * steps[i]) <= room.value()
      }
    }

    room = room.add(largest_product(rate, region.fewest[at], region.most[at]))
  }

  room
}

fn largest_product(rate: Integer, fewest: Int, most: Int) -> Integer {
  claim every count in fewest..=most { rate.value() * count <= result.value() }

  rate.mul_int(if rate.negative { fewest } else { most })
}
