// Scales a tile or a rework to another size, for a scale with another step.
pub module

import ./batch { Batch, scaled_steps }
import ./catalog { Catalog, Weight }
import ./chemistry { Chemistry }
import ./formula { Blend, Problem }
import ./glaze { Recipe, can_be_judged }
import ./limits { Judge, Limit, allows_what_meets, meets, scaling_keeps_the_standings }
import ./linear { is_scaled }

// A bucket of one recipe's materials, and the limits that it has to meet.
pub type Bucket {
  pub readonly batch: Batch,
  pub readonly chemistry: ProofOnly<Chemistry>,
  pub readonly limits: ProofOnly<List<Limit>>,
  judge: Judge,
}
  claim @judge.follows(@chemistry) and @judge.rules.map(rule => rule.limit) == @limits

// For a rework, pass its swap's recipe. Only the recipe's materials matter, and not their weights.
pub fn Bucket.new(catalog: Catalog, recipe: Recipe, limits: [Limit], batch: Batch) -> Bucket
    fails Problem {
  spec chemistry = Chemistry { catalog, materials: recipe.materials() }

  claim if can_be_judged(chemistry, recipe.weights(), limits) { succeeds }
  claim if succeeds {
    result.batch == batch and identical(result.chemistry, chemistry) and result.limits == limits
  }

  Bucket {
    batch,
    chemistry: proof_only(chemistry),
    limits: proof_only(limits),
    judge: Judge(catalog, Blend(catalog, recipe.materials()), limits),
  }
}

// Whether each weight is less than a step from its exact share.
pub spec fn is_rounding_of(tile: [Weight], weights: [Weight], batch: Batch) -> Bool {
  total = tile.sum(weight => weight.units)
  weights.size == tile.size and every at, weight in tile {
    (weights[at].units * total - weight.units * batch.size.units).abs() < batch.step.units * total
  }
}

// Returns none if the rounded weights don't pass. A tile tends to lie just inside a limit, so a
// coarse step often takes it outside.
pub fn Bucket.scale(self, tile: [Weight]) -> List<Weight>? {
  spec total = tile.sum(weight => weight.units)

  require tile.size == @judge.ingredient_count()

  // A bucket adds up, and passes as it will be weighed.
  claim if result is some(weights) {
    @batch.is_made_of(weights) and meets(@limits, @chemistry, weights)
  }

  // It's the glaze that was tested: each weight is less than a step from its exact share.
  claim if result is some(weights) { is_rounding_of(tile, weights, @batch) }

  // A tile is only refused if no way of rounding it passes.
  claim if result is none {
    every other: List<Weight> {
      not (@batch.is_made_of(other)
        and is_rounding_of(tile, other, @batch)
        and meets(@limits, @chemistry, other))
    }
  }

  // A tile that passes is never refused a bucket that needs no rounding.
  claim every exact: List<Weight> {
    if meets(@limits, @chemistry, tile)
        and @batch.is_made_of(exact)
        and is_scaled(tile, exact, @batch.size.units, total) {
      result == exact
    }
  } by {
    scaling_keeps_the_standings(@limits, @chemistry, tile, exact, @batch.size.units, total)
  }

  proof allows_what_meets(@judge, @limits, @chemistry)
  if tile.all(weight => weight == 0) { return none }
  steps = scaled_steps(tile, @batch)
  prove every at, weight in tile {
    (steps[at] * @batch.step.units * total - weight.units * @batch.size.units).abs()
      < @batch.step.units * total
  } by {
    within_a_step(steps[at], weight.units, total, @batch.step_count(), @batch.step.units)
  }

  @batch.weigh(@judge, steps)
}

proof fn within_a_step(rounded: Int, weight: Int, total: Int, count: Int, step: Int) {
  require step > 0, (rounded - 1) * total < weight * count < (rounded + 1) * total
  claim (rounded * step * total - weight * (count * step)).abs() < step * total
}
