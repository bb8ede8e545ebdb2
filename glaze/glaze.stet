// Judges a glaze recipe against the potter's limits. `assess` does the whole job, and the modules
// beside this one offer each part of it. Nothing here can tell whether a glaze is food safe.
pub module

import ./batch { Batch, Closest, adjust_one, closest }
import ./catalog { Catalog, Weight }
import ./formula { Blend, Problem, Term }
import ./leeway { Range, includes, permissible_range }
import ./limits { Judge, Limit, Verdict }

pub data Ingredient { material: Text, weight: Weight }
pub data Recipe { name: Text, ingredients: List<Ingredient> }

pub fn Recipe.materials(self) -> List<Text> { @ingredients.map(ingredient => ingredient.material) }
pub fn Recipe.weights(self) -> List<Weight> { @ingredients.map(ingredient => ingredient.weight) }

// A batch that mends the recipe with more or less of the ingredient at this position.
pub data Adjustment { ingredient: Size, direction: Direction, weights: List<Weight> }
pub type Direction = more | less

// Ranges and weights are in the order of the recipe's ingredients.
pub data Assessment {
  formula: List<Term>,
  verdict: Verdict,
  ranges: List<Range?>,
  closest: Closest,
  adjustments: List<Adjustment>,  // There are none for a recipe that passes.
}

pub fn assess(catalog: Catalog, recipe: Recipe, limits: [Limit], batch: Batch) -> Assessment
    fails Problem {
  claim if recipe.ingredients.any(ingredient => catalog.analysis(ingredient.material) is none) {
    fails :no_analysis(_)
  }

  claim if succeeds {
    is_right(
      result,
      Judge(catalog, Blend(catalog, recipe.materials()), limits),
      recipe.weights(),
      batch,
    )
  }

  blend = Blend(catalog, recipe.materials())
  judge = Judge(catalog, blend, limits)
  weights = recipe.weights()
  formula = blend.formula(weights)
  verdict = judge.verdict(weights)
  ranges = List.filled_by(weights.size, at => permissible_range(judge, weights, at))
  Assessment {
    formula,
    verdict,
    ranges,
    // allow(slow-guard): one more pass over the weights costs nothing beside the search.
    closest: closest(judge, weights, batch),
    adjustments: if verdict.passes() {
      []
    } else {
      find_adjustments(judge, weights, ranges, batch)
    },
  }
}

pub spec fn is_right(
  assessment: Assessment,
  judge: Judge,
  weights: [Weight],
  batch: Batch,
) -> Bool {
  ranges_are_exact = assessment.ranges.size == weights.size
    and every at, range in assessment.ranges {
      every weight: Weight {
        includes(range, weight) == judge.allows(weights.with_item_at(at, weight))
      }
    }

  assessment.verdict.passes() == judge.allows(weights)
    and ranges_are_exact
    and (if assessment.closest is :found(found) { batch.is_sound(judge, found) } else { true })
    and every adjustment in assessment.adjustments { batch.is_sound(judge, adjustment.weights) }
}

fn find_adjustments(
  judge: Judge,
  weights: [Weight],
  ranges: [Range?],
  batch: Batch,
) -> List<Adjustment> {
  claim every adjustment in result { batch.is_sound(judge, adjustment.weights) }

  var adjustments = List<Adjustment>()
  for ingredient, permitted in ranges {
    range = permitted else continue
    adjusted = adjust_one(judge, weights, ingredient, batch) else continue
    direction: Direction = if weights[ingredient] < range.least { :more } else { :less }
    adjustments.push(Adjustment { ingredient, direction, weights: adjusted })
  }

  adjustments
}
