// Which materials stay put in a rework, and at what weights.
pub module

import ./batch { Batch }
import ./catalog { Catalog, Weight }
import ./chemistry { contents_of }
import ./constraints { Region }
import ./glaze { Ingredient }

// A kept material's steps: its share of the batch plus a half, rounded down, and at least 1.
pub spec fn steps_to_keep(weight: Int, total: Int, step_count: Int) -> Int {
  if weight == 0 or total <= 0 { return 0 }
  max((2 * step_count * weight + total) / (2 * total), 1)
}

pub spec fn has_kept_weights(
  mixture: [Weight],
  weights: [Weight],
  are_kept: [Bool],
  batch: Batch,
) -> Bool {
  total = weights.sum(weight => weight.units)
  mixture.size == weights.size and are_kept.size == weights.size and every at, weight in weights {
    if are_kept[at] {
      mixture[at].units == batch.step.units * steps_to_keep(weight.units, total, batch.step_count())
    }
  }
}

internal fn which_are_kept(
  catalog: Catalog,
  ingredients: [Ingredient],
  keep: [Text],
) -> List<Bool> {
  claim result.size == ingredients.size
  claim every at, ingredient in ingredients { result[at] == is_kept(catalog, ingredient, keep) }

  ingredients.map(ingredient => is_kept(catalog, ingredient, keep))
}

// Any amount of a material with no oxides gives the same formula, so the search mustn't choose it.
internal fn is_kept(catalog: Catalog, ingredient: Ingredient, keep: [Text]) -> Bool {
  claim result
    == (contents_of(catalog, ingredient.material).size == 0
      or any name in keep { ingredient.is_called(name) })

  analysis = catalog.analysis(ingredient.material) else panic("every material has an analysis")
  analysis.contents.all(content => content.percent == 0)
    or keep.any(name => ingredient.is_called(name))
}

// Fixes the steps of each kept material, and leaves the others free.
internal fn region_for(weights: [Weight], are_kept: [Bool], batch: Batch) -> Region {
  proved require are_kept.size == weights.size
  claim every other: List<Weight> {
    if batch.is_made_of(other) {
      result.holds(batch.weighing(other).steps) == has_kept_weights(other, weights, are_kept, batch)
    }
  }

  var region = Region.up_to(batch.step_count(), weights.size)
  total = weights.sum(weight => i128(weight.units))
  for at, weight in weights {
    if not are_kept[at] { continue }
    region.fewest[at] = kept_steps(weight, total, batch.step_count())
    region.most[at] = region.fewest[at]
  }

  region
}

// The nearest number of steps to a weight's share, with halves rounded up. A trace isn't lost.
fn kept_steps(weight: Weight, total: i128, step_count: Int) -> Int {
  proved require weight.units <= total, step_count > 0
  claim result == steps_to_keep(weight.units, total, step_count)

  // A colorant is never dropped or brought in, and never moves by a whole step.
  claim (result == 0) == (weight == 0)
  claim if weight > 0 { (result * total - step_count * weight.units).abs() < total }

  if weight == 0 { return 0 }
  max(Int((i128(step_count) * weight.units + total / 2) / total), 1)
}
