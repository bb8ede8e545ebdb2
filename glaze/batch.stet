// Batches that the potter can weigh out on her scale.
pub module

import ./catalog { Weight }
import ./constraints { Weighing }
import ./limits { Judge }

// `step` is the smallest weight that the scale shows.
pub data Batch { size: Weight, step: Weight } where is_whole_steps(size, step)

pub fn is_whole_steps(size: Weight, step: Weight) -> Bool {
  size > 0 and step > 0 and size.units % step.units == 0
}

internal fn Batch.step_count(self) -> Int {
  claim result > 0 and result * @step.units == @size.units

  @size.units / @step.units
}

// Whether the weights add up to the whole batch, in whole steps.
pub spec fn Batch.is_made_of(self, weights: [Weight]) -> Bool {
  weights.sum(weight => weight.units) == @size.units
    and every weight in weights { weight.units % @step.units == 0 }
}

// What every suggestion has to be: the whole batch, of just these materials, and within the limits.
pub spec fn Batch.is_sound(self, judge: Judge, weights: [Weight]) -> Bool {
  @is_made_of(weights) and weights.size == judge.ingredient_count() and judge.allows(weights)
}

// Turns each ingredient's number of steps into its weight, or returns none if those weights don't
// pass. Every suggestion comes through here, so what's judged is what the potter will weigh.
internal fn Batch.weigh(self, judge: Judge, steps: [Int]) -> List<Weight>? {
  proved require steps.sum() == @step_count()
  claim if result is some(weights) { @is_sound(judge, weights) }
  claim if result is some(weights) {
    weights.size == steps.size
      and every at, count in steps { weights[at].units == count * @step.units }
  }

  weighed = steps.map(count => Weight.units(count * @step.units))
  if judge.passes(weighed) { weighed } else { none }
}

// The same for a search's answer, which can only be unsound if the search has a bug.
internal fn Batch.weigh_answer(self, judge: Judge, steps: [Int]) -> List<Weight> {
  claim @is_sound(judge, result) and @weighing(result).steps == steps

  if steps.sum() != @step_count() { panic("the search changed the batch's size") }
  @weigh(judge, steps) else panic("the search broke a limit")
}

internal spec fn Batch.weighing(self, weights: List<Weight>) -> Weighing {
  require @is_made_of(weights)
  claim result.is_exact() and result.weights == weights and result.steps.sum() == @step_count()

  steps = weights.map(weight => weight.units / @step.units)
  proof sum_scaled(
    weights,
    @step.units,
    weight => weight.units / @step.units,
    weight => weight.units,
  )
  Weighing { weights, steps, step: @step.units }
}
