// The plain rounding of some weights to a batch, which tiles, reworks and buckets all try first.
import decimal { split_by_weights }
import ./batch { Batch }
import ./catalog { Weight }
import ./linear { is_scaled }

// Shares the batch's steps out in proportion to the weights. Each share is rounded down, and the
// steps that are left go to those that lost the most, or on a tie to the first.
pub fn scaled_steps(weights: [Weight], batch: Batch) -> List<Int> {
  spec total = weights.sum(weight => weight.units)

  claim result.size == weights.size and result.sum() == batch.step_count()
  claim every at, weight in weights {
    (result[at] - 1) * total < weight.units * batch.step_count() < (result[at] + 1) * total
  }

  claim every other: List<Weight> {
    if batch.is_made_of(other)
        and is_scaled(weights, other, batch.size.units, weights.sum(weight => weight.units)) {
      batch.weighing(other).steps == result
    }
  }

  units = weights.map(weight => weight.units)
  steps = split_by_weights(batch.step_count(), units) else panic("an ingredient weighs something")
  prove total == units.sum()
  prove every other: List<Weight> {
    if batch.is_made_of(other) and is_scaled(weights, other, batch.size.units, total) {
      batch.weighing(other).steps == steps
    }
  } by {
    spec exact = batch.weighing(other).steps
    prove every i in 0..steps.size { exact[i] == steps[i] } by {
      whole_share_is_exact(
        steps[i],
        exact[i],
        units[i],
        total,
        batch.step_count(),
        batch.step.units,
      )
    }
  }

  steps
}

proof fn whole_share_is_exact(
  rounded: Int,
  exact: Int,
  weight: Int,
  total: Int,
  count: Int,
  step: Int,
) {
  require step > 0, total > 0, exact * step * total == weight * (count * step)
  require (rounded - 1) * total < weight * count < (rounded + 1) * total
  claim rounded == exact

  prove exact * total == weight * count
}
