// Scales a tile or a rework to another size, for a scale with another step.
pub module

import ./batch { Batch }
import ./catalog { Catalog, Weight }
import ./chemistry { Chemistry }
import ./constraints { Region, constraints_of }
import ./formula { Blend, Problem }
import ./glaze { Recipe, can_be_judged }
import ./limits { Judge, Limit, allows_what_meets, meets, scaling_keeps_the_standings }
import ./linear { is_scaled }
import ./scaling { scaled_steps }
import ./search { is_answer, nearest_within }
import ./simplex { Stalled }

// A bucket of one recipe's materials, and the limits that it has to meet.
pub type Bucket {
  pub readonly batch: Batch,
  pub readonly chemistry: ProofOnly<Chemistry>,
  pub readonly limits: ProofOnly<List<Limit>>,
  judge: Judge,
}
  claim @judge.follows(@chemistry) and @judge.rules.map(rule => rule.limit) == @limits

// For a rework, pass its swap's recipe. Only the recipe's materials matter, and not their weights.
pub fn Bucket.new(catalog: Catalog, recipe: Recipe, limits: [Limit], batch: Batch) -> Bucket
    fails Problem {
  spec chemistry = Chemistry { catalog, materials: recipe.materials() }

  claim if can_be_judged(chemistry, recipe.weights(), limits) { succeeds }
  claim if succeeds {
    result.batch == batch and identical(result.chemistry, chemistry) and result.limits == limits
  }

  Bucket {
    batch,
    chemistry: proof_only(chemistry),
    limits: proof_only(limits),
    judge: Judge(catalog, Blend(catalog, recipe.materials()), limits),
  }
}

// Whether each weight is less than a step from its exact share.
pub spec fn is_rounding_of(tile: [Weight], weights: [Weight], batch: Batch) -> Bool {
  total = tile.sum(weight => weight.units)
  weights.size == tile.size and every at, weight in tile {
    (weights[at].units * total - weight.units * batch.size.units).abs() < batch.step.units * total
  }
}

pub type Scaled =
  | found(weights: List<Weight>)
  | none_passes
  | gave_up  // The search stopped before it found a rounding or ruled them all out.

// Gives the plain rounding if it passes. A tile tends to lie just inside a limit, so it often
// doesn't, and then the weights are rounded in other ways.
pub fn Bucket.scale(self, tile: [Weight]) -> Scaled {
  spec total = tile.sum(weight => weight.units)

  require tile.size == @judge.ingredient_count()

  // A bucket adds up, and passes as it will be weighed.
  claim if result is :found(weights) {
    @batch.is_made_of(weights) and meets(@limits, @chemistry, weights)
  }

  // It's the glaze that was tested: each weight is less than a step from its exact share.
  claim if result is :found(weights) { is_rounding_of(tile, weights, @batch) }

  // A tile is only refused if no way of rounding it passes.
  claim if result is :none_passes {
    every other: List<Weight> {
      not (@batch.is_made_of(other)
        and is_rounding_of(tile, other, @batch)
        and meets(@limits, @chemistry, other))
    }
  }

  // A tile that passes is never refused a bucket that needs no rounding.
  claim every exact: List<Weight> {
    if meets(@limits, @chemistry, tile)
        and @batch.is_made_of(exact)
        and is_scaled(tile, exact, @batch.size.units, total) {
      result == :found(exact)
    }
  } by {
    scaling_keeps_the_standings(@limits, @chemistry, tile, exact, @batch.size.units, total)
  }

  proof allows_what_meets(@judge, @limits, @chemistry)
  if tile.all(weight => weight == 0) { return :none_passes }
  steps = scaled_steps(tile, @batch)
  prove every at, weight in tile {
    (steps[at] * @batch.step.units * total - weight.units * @batch.size.units).abs()
      < @batch.step.units * total
  } by {
    within_a_step(steps[at], weight.units, total, @batch.step_count(), @batch.step.units)
  }

  if @batch.weigh(@judge, steps) is some(plain) { return :found(plain) }
  @round_another_way(tile, steps)
}

// With up to this many weights to round, the search has enough tries for every way of doing it.
const always_searched = 12
const max_tries = 2 << always_searched

// With more, it also stops after this much work, since a report may have dozens of columns.
const max_work = 1_000_000

fn Bucket.round_another_way(self, tile: [Weight], plain: [Int]) -> Scaled {
  proved require tile.sum(weight => weight.units) > 0
  proved require plain.size == tile.size, plain.sum() == @batch.step_count()
  claim if result is :found(weights) {
    @batch.is_sound(@judge, weights) and is_rounding_of(tile, weights, @batch)
  }

  claim if result is :none_passes {
    every other: List<Weight> {
      not (@batch.is_sound(@judge, other) and is_rounding_of(tile, other, @batch))
    }
  }

  bounds = roundings_of(tile, @batch)
  to_round = List.filled_by(tile.size, at => bounds.most[at] - bounds.fewest[at]).sum()
  work = if to_round <= always_searched { Size.largest() } else { max_work }
  on_steps = constraints_of(@judge)
  outcome = nearest_within(bounds, on_steps, plain, max_tries, work) catch Stalled(_) { :gave_up }
  match outcome {
    :found(steps) => {
      if not bounds.contains(steps) { panic("the search left its bounds") }
      :found(@batch.weigh_answer(@judge, steps))
    }
    :ruled_out => {
      prove every other: List<Weight> {
        if @batch.is_sound(@judge, other) { not is_rounding_of(tile, other, @batch) }
      } by {
        prove is_answer(@batch.weighing(other).steps, on_steps, plain)
      }

      :none_passes
    }
    :gave_up => :gave_up
  }
}

// Bounds each weight's steps by its exact share, rounded down and up.
fn roundings_of(tile: [Weight], batch: Batch) -> Region {
  proved require tile.sum(weight => weight.units) > 0
  claim every other: List<Weight> {
    if batch.is_made_of(other) {
      result.holds(batch.weighing(other).steps) == is_rounding_of(tile, other, batch)
    }
  } by {
    spec steps = batch.weighing(other).steps
    spec whole = tile.sum(weight => weight.units)
    if other.size == tile.size {
      prove every at, weight in tile {
        (result.fewest[at] <= steps[at] <= result.most[at])
          == ((other[at].units * whole - weight.units * batch.size.units).abs()
            < batch.step.units * whole)
      } by {
        within_a_step(steps[at], weight.units, whole, batch.step_count(), batch.step.units)
        between_roundings(steps[at], batch.step_count() * weight.units, whole)
      }
    }
  }

  total = tile.sum(weight => i128(weight.units))
  count = i128(batch.step_count())
  Region {
    fewest: tile.map(weight => Int(count * weight.units / total)),
    most: tile.map(weight => Int((count * weight.units + total - 1) / total)),
  }
}

proof fn within_a_step(rounded: Int, weight: Int, total: Int, count: Int, step: Int) {
  require step > 0
  claim ((rounded - 1) * total < weight * count < (rounded + 1) * total)
    == ((rounded * step * total - weight * (count * step)).abs() < step * total)
}

proof fn between_roundings(rounded: Int, amount: Int, total: Int) {
  require amount >= 0, total > 0
  claim (amount / total <= rounded <= (amount + total - 1) / total)
    == ((rounded - 1) * total < amount < (rounded + 1) * total)
}
