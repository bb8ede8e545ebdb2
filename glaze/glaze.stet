// Judges a glaze recipe against the potter's limits. `assess` does the whole job, and the modules
// beside this one offer each part of it. Nothing here can tell whether a glaze is food safe.
pub module

import big { Integer }
import ./adjustment { adjust_one, gain_in_share }
import ./batch { Batch }
import ./catalog { Catalog, Weight }
import ./chemistry { Chemistry }
import ./closest { Closest, closest }
import ./formula { Blend, Problem, Term, is_formula }
import ./leeway { Range, includes, permissible_range }
import ./limits {
  Judge, Limit, Verdict, allows_what_meets, are_usable, meets, scaling_keeps_the_standings,
}
import ./linear { is_scaled }
import ./names { name_key }
import ./rounding { Origin }

pub data Ingredient { material: Text, weight: Weight }
pub data Recipe { name: Text, ingredients: List<Ingredient> }

pub fn Ingredient.is_called(self, name: Str) -> Bool { name_key(name) == name_key(@material) }

// Returns the first, if the material is listed more than once.
pub fn Recipe.ingredient(self, material: Str) -> Ingredient? {
  @ingredients.first_where(ingredient => ingredient.is_called(material))
}

pub fn Recipe.materials(self) -> List<Text> {
  claim result.size == @ingredients.size
  claim every at, ingredient in @ingredients { result[at] == ingredient.material }

  @ingredients.map(ingredient => ingredient.material)
}

pub fn Recipe.weights(self) -> List<Weight> {
  claim result.size == @ingredients.size
  claim every at, ingredient in @ingredients { result[at] == ingredient.weight }

  @ingredients.map(ingredient => ingredient.weight)
}

// A batch that mends the recipe with more or less of the ingredient at this position.
pub data Adjustment { ingredient: Size, direction: Direction, weights: List<Weight> }
pub type Direction = more | less

// Whether "more" is a larger share of the batch than the recipe had, and "less" a smaller one.
pub spec fn Adjustment.moves_as_said(self, recipe_weights: [Weight]) -> Bool {
  @ingredient < recipe_weights.size and @weights.size == recipe_weights.size and match @direction {
    :more => gain_in_share(recipe_weights, @weights, @ingredient) > 0
    :less => gain_in_share(recipe_weights, @weights, @ingredient) < 0
  }
}

// Ranges and weights are in the order of the recipe's ingredients.
pub data Assessment {
  formula: List<Term>,
  verdict: Verdict,
  ranges: List<Range?>,
  closest: Closest,
  adjustments: List<Adjustment>,  // There are none for a recipe that passes.
}

// Returns the suggested batch that differs least from the recipe. That may be an adjustment, since
// the search counts from the recipe as it's rounded, and may stop early.
pub fn Assessment.nearest_suggestion(self, recipe: Recipe) -> List<Weight>? {
  claim (result is none) == (@closest is not :found(_) and @adjustments.is_empty())
  claim if result is some(weights) {
    @closest == :found(weights) or @adjustments.any(change => change.weights == weights)
  }

  @nearest_tile(recipe)?.weights
}

// A batch to try, and how it was made from the recipe.
internal data Tile { weights: List<Weight>, origin: Origin }

// The nearest suggestion, and then each adjustment.
internal fn Assessment.tiles(self, recipe: Recipe) -> List<Tile> {
  nearest = @nearest_tile(recipe) else return []
  [nearest] + @adjustments.map(change => change.tile())
}

fn Adjustment.tile(self) -> Tile { Tile { weights: @weights, origin: :adjusted(@ingredient) } }

fn Assessment.nearest_tile(self, recipe: Recipe) -> Tile? {
  var nearest: Tile? = none
  if @closest is :found(weights) {
    // A recipe that passes is only changed because it has to be rounded.
    nearest = Tile { weights, origin: if @verdict.passes() { :scaled } else { :searched } }
  }

  given = recipe.weights()
  for change in @adjustments {
    if nearest is some(best) and not change.displaces(best, given) { continue }
    nearest = change.tile()
  }

  nearest
}

// An adjustment has to be closer, unless it's the very batch that the search found. Then it says
// more about how that was made, so that an ingredient which it rounds away gets its warning.
fn Adjustment.displaces(self, tile: Tile, recipe: [Weight]) -> Bool {
  if @weights == tile.weights { return tile.origin == :searched }
  gap_in_shares(recipe, @weights).compare(gap_in_shares(recipe, tile.weights)) < 0
}

// Adds up how far each ingredient's share is from the recipe's. It's multiplied by both totals, so
// it only compares batches of one size.
fn gap_in_shares(recipe: [Weight], batch: [Weight]) -> Integer {
  require batch.size == recipe.size

  recipe_total = Integer.from_i128(recipe.sum(weight => i128(weight.units)))
  batch_total = Integer.from_i128(batch.sum(weight => i128(weight.units)))
  var total = Integer.from_int(0)
  for at, weight in recipe {
    gain = recipe_total.mul_int(batch[at].units).sub(batch_total.mul_int(weight.units))
    total = total.add(gain.abs())
  }

  total
}

// All that a recipe needs in order to get a verdict.
pub spec fn can_be_judged(chemistry: Chemistry, weights: [Weight], limits: [Limit]) -> Bool {
  require weights.size == chemistry.materials.size

  chemistry.is_analyzed()
    and chemistry.has_complete_analyses()
    and chemistry.has_molecular_weights()
    and are_usable(limits, chemistry.catalog)
    and chemistry.moles(:fluxes, weights) > 0
}

pub fn assess(catalog: Catalog, recipe: Recipe, limits: [Limit], batch: Batch) -> Assessment
    fails Problem {
  spec chemistry = Chemistry { catalog, materials: recipe.materials() }
  spec given = recipe.weights()

  claim terminates
  claim if recipe.ingredients.any(ingredient => catalog.analysis(ingredient.material) is none) {
    fails :no_analysis(_)
  }

  claim if chemistry.is_analyzed() and not chemistry.has_complete_analyses() {
    fails :incomplete_analysis(_)
  }

  claim succeeds == can_be_judged(chemistry, given, limits)
  claim if succeeds { is_formula(result.formula, chemistry, given) }
  claim if succeeds { result.verdict.is_right(limits, chemistry, given) }
  claim if succeeds { result.verdict.passes() == meets(limits, chemistry, given) }

  // A range holds every weight that passes, and no other.
  claim if succeeds {
    result.ranges.size == given.size and every at, range in result.ranges {
      every weight: Weight {
        includes(range, weight) == meets(limits, chemistry, given.with_item_at(at, weight))
      }
    }
  }

  // A suggestion adds up to the batch, and passes as it will be weighed.
  claim if succeeds and result.closest is :found(found) {
    batch.is_made_of(found) and meets(limits, chemistry, found)
  }

  claim if succeeds {
    every change in result.adjustments {
      batch.is_made_of(change.weights) and meets(limits, chemistry, change.weights)
    }
  }

  claim if succeeds {
    every change in result.adjustments { change.moves_as_said(given) }
  }

  // The potter is only told to stop looking when there's nothing to find.
  claim if succeeds and result.closest is :no_mixture {
    every mixture: List<Weight> { not meets(limits, chemistry, mixture) }
  }

  claim if succeeds and result.closest is :too_coarse {
    every other: List<Weight> {
      not (batch.is_made_of(other) and meets(limits, chemistry, other))
    }
  }

  blend = Blend(catalog, recipe.materials())
  judge = Judge(catalog, blend, limits)
  proof allows_what_meets(judge, limits, chemistry)
  weights = recipe.weights()
  formula = blend.formula(weights)
  verdict = judge.verdict(weights)
  ranges = List.filled_by(weights.size, at => permissible_range(judge, weights, at))
  Assessment {
    formula,
    verdict,
    ranges,
    // allow(slow-guard): one more pass over the weights costs nothing beside the search.
    closest: closest(judge, weights, batch),
    adjustments: if verdict.passes() {
      []
    } else {
      find_adjustments(judge, weights, ranges, batch)
    },
  }
}

// Scaling a whole recipe, by any fraction, changes neither whether it gets a verdict nor what's low
// or high in it. Nor does the batch that's asked for.
pub proof fn scaling_keeps_the_assessment(
  catalog: Catalog,
  limits: [Limit],
  recipe: Recipe,
  batch: Batch,
  scaled: Recipe,
  other_batch: Batch,
  up: Int,
  down: Int,
) {
  spec chemistry = Chemistry { catalog, materials: recipe.materials() }

  require scaled.materials() == recipe.materials(),
    is_scaled(recipe.weights(), scaled.weights(), up, down)

  claim can_be_judged(chemistry, scaled.weights(), limits)
    == can_be_judged(chemistry, recipe.weights(), limits)
  claim if assess(catalog, recipe, limits, batch) returns first
      and assess(catalog, scaled, limits, other_batch) returns second {
    second.verdict.passes() == first.verdict.passes() and every at in 0..limits.size {
      second.verdict.findings[at].standing == first.verdict.findings[at].standing
    }
  }

  scaling_keeps_the_standings(limits, chemistry, recipe.weights(), scaled.weights(), up, down)
}

fn find_adjustments(
  judge: Judge,
  weights: [Weight],
  ranges: [Range?],
  batch: Batch,
) -> List<Adjustment> {
  proved require ranges.size == weights.size, weights.size == judge.ingredient_count()
  proved require every at, range in ranges {
    range == permissible_range(judge, weights, at) and not includes(range, weights[at])
  }

  claim every adjustment in result { batch.is_sound(judge, adjustment.weights) }
  claim every adjustment in result { adjustment.moves_as_said(weights) }

  var adjustments = List<Adjustment>()
  for ingredient, permitted in ranges {
    range = permitted else continue
    adjusted = adjust_one(judge, weights, ingredient, batch) else continue
    direction: Direction = if weights[ingredient] < range.least { :more } else { :less }
    adjustments.push(Adjustment { ingredient, direction, weights: adjusted })
  }

  adjustments
}
