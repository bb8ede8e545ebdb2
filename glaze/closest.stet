// Finds the batch that passes and is closest to a recipe, changing any of its ingredients.
pub module

import ./batch { Batch }
import ./catalog { Weight }
import ./constraints { constraints_of }
import ./limits { Judge }
import ./scaling { scaled_steps }
import ./search { default_max_tries }
import ./simplex { Stalled }

pub type Closest =
  | found(weights: List<Weight>)
  | no_mixture  // These materials can't meet the limits in any proportions.
  | too_coarse  // Some mixture passes, but none that's in this batch's steps.
  | gave_up     // The search stopped before it found a batch or ruled them all out.

// Returns the passing batch that moves the least weight between ingredients, counting from the
// recipe as it's plainly rounded. Those that take the weight share it in proportion, as nearly as
// they can. If the search stops early, it's the best that was found by then.
pub fn closest(
  judge: Judge,
  weights: [Weight],
  batch: Batch,
  max_tries: Size = default_max_tries,
) -> Closest {
  require weights.any(weight => weight > 0)
  claim if result is :found(found) { batch.is_sound(judge, found) }
  claim if result is :no_mixture {
    every mixture: List<Weight> { mixture.size != weights.size or not judge.allows(mixture) }
  }

  claim if result is :too_coarse {
    every other: List<Weight> { not batch.is_sound(judge, other) }
  }

  if batch.weigh(judge, scaled_steps(weights, batch)) is some(plain) { return :found(plain) }

  units = weights.map(weight => weight.units)
  on_steps = constraints_of(judge)
  start = search.even_start(batch.step_count(), units, on_steps)
  outcome = {
    if not search.is_possible(on_steps, weights.size) { return :no_mixture }
    search.nearest(on_steps, start, max_tries)
  } catch Stalled(_) {
    return :gave_up
  }

  match outcome {
    :found(steps) => {
      fair = search.share_fairly(on_steps, start, units, steps) catch Stalled(_) { return :gave_up }
      :found(batch.weigh_answer(judge, fair))
    }
    :ruled_out => {
      // A sound batch's steps would be an answer that the search has ruled out.
      prove every other: List<Weight> {
        if batch.is_sound(judge, other) { false }
      } by {
        spec weighing = batch.weighing(other)
        prove search.is_answer(weighing.steps, on_steps, start)
      }

      :too_coarse
    }
    :gave_up => :gave_up
  }
}
