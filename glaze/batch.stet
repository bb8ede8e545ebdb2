// Batches that the potter can weigh out on her scale.
pub module

import big { Integer }
import decimal { split_by_weights }
import ./catalog { Weight }
import ./constraints { Constraint, Weighing, are_met, in_lowest_terms }
import ./leeway { Range, permissible_range }
import ./limits { Judge }
import ./linear { is_scaled }
import ./search
import ./simplex { Stalled }

// `step` is the smallest weight that the scale shows.
pub data Batch { size: Weight, step: Weight } where is_whole_steps(size, step)

pub fn is_whole_steps(size: Weight, step: Weight) -> Bool {
  size > 0 and step > 0 and size.units % step.units == 0
}

internal fn Batch.step_count(self) -> Int {
  claim result > 0 and result * @step.units == @size.units

  @size.units / @step.units
}

// Whether the weights add up to the whole batch, in whole steps.
pub spec fn Batch.is_made_of(self, weights: [Weight]) -> Bool {
  weights.sum(weight => weight.units) == @size.units
    and every weight in weights { weight.units % @step.units == 0 }
}

// What every suggestion has to be: the whole batch, of just these materials, and within the limits.
pub spec fn Batch.is_sound(self, judge: Judge, weights: [Weight]) -> Bool {
  @is_made_of(weights) and weights.size == judge.ingredient_count() and judge.allows(weights)
}

// Turns each ingredient's number of steps into its weight, or returns none if those weights don't
// pass. Every suggestion comes through here, so what's judged is what the potter will weigh.
internal fn Batch.weigh(self, judge: Judge, steps: [Int]) -> List<Weight>? {
  proved require steps.sum() == @step_count()
  claim if result is some(weights) { @is_sound(judge, weights) }
  claim if result is some(weights) {
    weights.size == steps.size
      and every at, count in steps { weights[at].units == count * @step.units }
  }

  weighed = steps.map(count => Weight.units(count * @step.units))
  if judge.passes(weighed) { weighed } else { none }
}

// This is positive if the ingredient is a larger share of `after` than of `before`, and negative if
// it's a smaller one.
pub spec fn gain_in_share(before: [Weight], after: [Weight], ingredient: Int) -> Int {
  require 0 <= ingredient < before.size, after.size == before.size

  after[ingredient].units * before.sum(weight => weight.units)
    - before[ingredient].units * after.sum(weight => weight.units)
}

// Adds up how far each ingredient's share is from the recipe's. It's multiplied by both totals, so
// it only compares batches of one size.
internal fn gap_in_shares(recipe: [Weight], batch: [Weight]) -> Integer {
  require batch.size == recipe.size

  recipe_total = Integer.from_i128(recipe.sum(weight => i128(weight.units)))
  batch_total = Integer.from_i128(batch.sum(weight => i128(weight.units)))
  var total = Integer.from_int(0)
  for at, weight in recipe {
    gain = recipe_total.mul_int(batch[at].units).sub(batch_total.mul_int(weight.units))
    total = total.add(gain.abs())
  }

  total
}

// Rounding the other ingredients can break a limit that they only just meet. A few more steps
// nearly always round them the other way, but a limit with no width may never be met.
const max_roundings = 1_000

// Mends a failing recipe with more or less of one ingredient, while the others keep their
// proportions to within a step. Returns the first batch that passes on the way into its range.
pub fn adjust_one(
  judge: Judge,
  weights: [Weight],
  ingredient: Size,
  batch: Batch,
) -> List<Weight>? {
  require ingredient < weights.size
  claim if result is some(adjusted) {
    batch.is_sound(judge, adjusted) and adjusted.size == weights.size
  }

  claim if result is some(adjusted)
      and permissible_range(judge, weights, ingredient) is some(ends) {
    gain = gain_in_share(weights, adjusted, ingredient)
    (weights[ingredient] >= ends.least or gain > 0)
      and (weights[ingredient] <= ends.most or gain < 0)
  }

  range = try permissible_range(judge, weights, ingredient)
  var others = weights.map(weight => weight.units)
  others[ingredient] = 0
  others_total = others.sum(units => i128(units))
  if others_total == 0 { return none }  // Changing the only ingredient just scales the batch.

  prove others_total + weights[ingredient].units == weights.sum(weight => weight.units)
  (fewest, most) = batch.steps_within(range, others_total)
  needs_more = weights[ingredient] < range.least
  for extra in 0..=min(most - fewest, max_roundings) {
    count = if needs_more { fewest + extra } else { most - extra }
    var steps = split_by_weights(batch.step_count() - count, others)
      else panic("another ingredient weighs something")
    prove steps[ingredient] == 0
    proof share_moves(
      batch.step_count(),
      batch.step.units,
      count,
      others_total,
      weights[ingredient].units,
      range,
    )
    steps[ingredient] += count
    if batch.weigh(judge, steps) is some(adjusted) { return adjusted }
  }

  none
}

// The fewest and the most steps that give an ingredient a share of the batch that's in its range.
fn Batch.steps_within(self, range: Range, others_total: i128) -> (Int, Int) {
  proved require others_total > 0
  claim result.0 * (others_total + range.least.units) >= @step_count() * range.least.units
  claim result.1 * (others_total + range.most.units) <= @step_count() * range.most.units

  least_total = others_total + range.least.units
  fewest = (i128(@step_count()) * range.least.units + least_total - 1) / least_total
  most = i128(@step_count()) * range.most.units / (others_total + range.most.units)
  (Int(fewest), Int(most))
}

// If `count` of a batch's steps are in the range, they're a larger share than any weight below it,
// and a smaller share than any above it.
proof fn share_moves(all: Int, step: Int, count: Int, others: Int, weight: Int, range: Range) {
  require all > 0, step > 0, others > 0
  require count * (others + range.least.units) >= all * range.least.units
  require count * (others + range.most.units) <= all * range.most.units
  claim if weight < range.least.units { count * step * (others + weight) > weight * (all * step) }
  claim if weight > range.most.units { count * step * (others + weight) < weight * (all * step) }
}

pub type Closest =
  | found(weights: List<Weight>)
  | no_mixture  // These materials can't meet the limits in any proportions.
  | too_coarse  // Some mixture passes, but none that's in this batch's steps.
  | gave_up     // The search stopped before it found a batch or ruled them all out.

pub const default_max_tries = 2_000

// Returns the passing batch that moves the least weight between ingredients, counting from the
// recipe as it's plainly rounded. Those that take the weight share it in proportion, as nearly as
// they can. If the search stops early, it's the best that was found by then.
pub fn closest(
  judge: Judge,
  weights: [Weight],
  batch: Batch,
  max_tries: Size = default_max_tries,
) -> Closest {
  require weights.any(weight => weight > 0)
  claim if result is :found(found) { batch.is_sound(judge, found) }
  claim if result is :no_mixture {
    every mixture: List<Weight> { mixture.size != weights.size or not judge.allows(mixture) }
  }

  claim if result is :too_coarse {
    every other: List<Weight> { not batch.is_sound(judge, other) }
  }

  units = weights.map(weight => weight.units)
  plain = split_by_weights(batch.step_count(), units) else panic("an ingredient weighs something")
  if batch.weigh(judge, plain) is some(rounded) { return :found(rounded) }

  on_steps = constraints_of(judge)
  start = search.even_start(batch.step_count(), units, on_steps)
  outcome: search.Outcome = {
    if not search.is_possible(on_steps, weights.size) {
      prove every mixture: List<Weight> {
        mixture.size != weights.size or not judge.allows(mixture)
      } by {
        prove Weighing {
          weights: mixture,
          steps: mixture.map(weight => weight.units),
          step: 1,
        }.is_exact()
      }

      return :no_mixture
    }

    match search.nearest(on_steps, start, max_tries) {
      :found(steps) => :found(search.share_fairly(on_steps, start, units, steps))
      other => other
    }
  } catch Stalled(_) {
    return :gave_up
  }

  match outcome {
    :found(steps) => {
      if steps.sum() != batch.step_count() { panic("the search changed the batch's size") }
      :found(batch.weigh(judge, steps) else panic("the search broke a limit"))
    }
    :ruled_out => {
      // A sound batch's steps would be an answer that the search has ruled out.
      prove every other: List<Weight> {
        if batch.is_sound(judge, other) { false }
      } by {
        spec weighing = batch.weighing(other)
        prove search.is_answer(weighing.steps, on_steps, start)
      }

      :too_coarse
    }
    :gave_up => :gave_up
  }
}

// Restates the limits for the search, which counts in steps.
internal fn constraints_of(judge: Judge) -> List<Constraint> {
  claim every weighing: Weighing {
    if weighing.is_exact() and judge.allows(weighing.weights) { are_met(result, weighing.steps) }
  }

  judge.conditions().map(in_lowest_terms)
}

internal spec fn Batch.weighing(self, weights: List<Weight>) -> Weighing {
  require @is_made_of(weights)
  claim result.is_exact() and result.weights == weights and result.steps.sum() == @step_count()

  steps = weights.map(weight => weight.units / @step.units)
  proof sum_scaled(
    weights,
    @step.units,
    weight => weight.units / @step.units,
    weight => weight.units,
  )
  Weighing { weights, steps, step: @step.units }
}

// Shares the batch's steps out in proportion to the weights. Each share is rounded down, and the
// steps that are left go to those that lost the most, or on a tie to the first.
internal fn scaled_steps(weights: [Weight], batch: Batch) -> List<Int> {
  spec total = weights.sum(weight => weight.units)

  claim result.size == weights.size and result.sum() == batch.step_count()
  claim every at, weight in weights {
    (result[at] - 1) * total < weight.units * batch.step_count() < (result[at] + 1) * total
  }

  claim every other: List<Weight> {
    if batch.is_made_of(other)
        and is_scaled(weights, other, batch.size.units, weights.sum(weight => weight.units)) {
      batch.weighing(other).steps == result
    }
  }

  units = weights.map(weight => weight.units)
  steps = split_by_weights(batch.step_count(), units) else panic("an ingredient weighs something")
  prove total == units.sum()
  prove every other: List<Weight> {
    if batch.is_made_of(other) and is_scaled(weights, other, batch.size.units, total) {
      batch.weighing(other).steps == steps
    }
  } by {
    spec exact = batch.weighing(other).steps
    prove every i in 0..steps.size { exact[i] == steps[i] } by {
      whole_share_is_exact(
        steps[i],
        exact[i],
        units[i],
        total,
        batch.step_count(),
        batch.step.units,
      )
    }
  }

  steps
}

proof fn whole_share_is_exact(
  rounded: Int,
  exact: Int,
  weight: Int,
  total: Int,
  count: Int,
  step: Int,
) {
  require step > 0, total > 0, exact * step * total == weight * (count * step)
  require (rounded - 1) * total < weight * count < (rounded + 1) * total
  claim rounded == exact

  prove exact * total == weight * count
}
