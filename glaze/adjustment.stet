// Mends a failing recipe by changing just one ingredient.
pub module

import decimal { split_by_weights }
import ./batch { Batch }
import ./catalog { Weight }
import ./leeway { Range, permissible_range }
import ./limits { Judge }

// This is positive if the ingredient is a larger share of `after` than of `before`, and negative if
// it's a smaller one.
pub spec fn gain_in_share(before: [Weight], after: [Weight], ingredient: Int) -> Int {
  require 0 <= ingredient < before.size, after.size == before.size

  after[ingredient].units * before.sum(weight => weight.units)
    - before[ingredient].units * after.sum(weight => weight.units)
}

// Rounding the other ingredients can break a limit that they only just meet. A few more steps
// nearly always round them the other way, but a limit with no width may never be met.
const max_roundings = 1_000

// Mends a failing recipe with more or less of one ingredient, while the others keep their
// proportions to within a step. Returns the first batch that passes on the way into its range.
pub fn adjust_one(
  judge: Judge,
  weights: [Weight],
  ingredient: Size,
  batch: Batch,
) -> List<Weight>? {
  require ingredient < weights.size
  claim if result is some(adjusted) {
    batch.is_sound(judge, adjusted) and adjusted.size == weights.size
  }

  claim if result is some(adjusted)
      and permissible_range(judge, weights, ingredient) is some(ends) {
    gain = gain_in_share(weights, adjusted, ingredient)
    (weights[ingredient] >= ends.least or gain > 0)
      and (weights[ingredient] <= ends.most or gain < 0)
  }

  range = try permissible_range(judge, weights, ingredient)
  var others = weights.map(weight => weight.units)
  others[ingredient] = 0
  others_total = others.sum(units => i128(units))
  if others_total == 0 { return none }  // Changing the only ingredient just scales the batch.

  prove others_total + weights[ingredient].units == weights.sum(weight => weight.units)
  (fewest, most) = steps_within(batch, range, others_total)
  needs_more = weights[ingredient] < range.least
  for extra in 0..=min(most - fewest, max_roundings) {
    count = if needs_more { fewest + extra } else { most - extra }
    var steps = split_by_weights(batch.step_count() - count, others)
      else panic("another ingredient weighs something")
    prove steps[ingredient] == 0
    proof share_moves(
      batch.step_count(),
      batch.step.units,
      count,
      others_total,
      weights[ingredient].units,
      range,
    )
    steps[ingredient] += count
    if batch.weigh(judge, steps) is some(adjusted) { return adjusted }
  }

  none
}

// The fewest and the most steps that give an ingredient a share of the batch that's in its range.
fn steps_within(batch: Batch, range: Range, others_total: i128) -> (Int, Int) {
  proved require others_total > 0
  claim result.0 * (others_total + range.least.units) >= batch.step_count() * range.least.units
  claim result.1 * (others_total + range.most.units) <= batch.step_count() * range.most.units

  least_total = others_total + range.least.units
  fewest = (i128(batch.step_count()) * range.least.units + least_total - 1) / least_total
  most = i128(batch.step_count()) * range.most.units / (others_total + range.most.units)
  (Int(fewest), Int(most))
}

// If `count` of a batch's steps are in the range, they're a larger share than any weight below it,
// and a smaller share than any above it.
proof fn share_moves(all: Int, step: Int, count: Int, others: Int, weight: Int, range: Range) {
  require all > 0, step > 0, others > 0
  require count * (others + range.least.units) >= all * range.least.units
  require count * (others + range.most.units) <= all * range.most.units
  claim if weight < range.least.units { count * step * (others + weight) > weight * (all * step) }
  claim if weight > range.most.units { count * step * (others + weight) < weight * (all * step) }
}
