// Gets an old glaze back, as nearly as its swap's materials and the potter's limits allow.
pub module

import decimal { split_by_weights }
import ./batch { Batch, closest, constraints_of, default_max_tries }
import ./catalog { Catalog, Oxide, Weight }
import ./constraints { Region }
import ./formula { Blend, Problem, Proportion, Term }
import ./glaze { Ingredient }
import ./limits { Judge, Limit, Verdict }
import ./refine { Goal, refine }
import ./swap { Swap }
import ./target { Target }

// What's known of a mixture. Its difference is from the old recipe.
pub data Profile { formula: List<Term>, verdict: Verdict, difference: Proportion }

// A formula also lists the oxides of a material that weighs 0, though the mixture has none of them.
fn Profile.lists(self, oxide: Oxide) -> Bool { @formula.any(term => term.oxide == oxide) }

pub fn Profile.has(self, oxide: Oxide) -> Bool {
  @formula.any(term => term.oxide == oxide and term.proportion.moles.sign() > 0)
}

// The weights are in the order of the swap's ingredients.
pub data Reworked { weights: List<Weight>, profile: Profile, closer_may_exist: Bool }

// `no_mixture`, `too_coarse` and `gave_up` mean what they do in `batch.Closest`.
pub type Outcome =
  | found(Reworked)
  | no_mixture
  | too_coarse
  | kept_weights  // No batch with the kept weights passes, though others may.
  | gave_up

pub data Rework {
  original: Profile,
  swapped: Profile,
  outcome: Outcome,
  kept: List<Text>,
  oxides: List<Oxide>,      // What either recipe's materials supply, in the catalog's order.
  unsupplied: List<Oxide>,  // The old glaze has these, and no material of the swap does.
}

// Ignores any material in `keep` that the swap doesn't list.
pub fn rework(
  catalog: Catalog,
  swapped: Swap,
  keep: [Text],
  limits: [Limit],
  batch: Batch,
) -> Rework fails Problem {
  given = swapped.original.weights()
  old_blend = Blend(catalog, swapped.original.materials())
  original = Mixer(catalog, old_blend, limits, old_blend, given).profile(given)

  weights = swapped.recipe.weights()
  mixer = Mixer(catalog, Blend(catalog, swapped.recipe.materials()), limits, old_blend, given)
  plain = mixer.profile(weights)

  ingredients = swapped.recipe.ingredients
  are_kept = ingredients.map(ingredient => is_kept(catalog, ingredient, keep))
  oxides = catalog.all_oxides().filter(oxide => original.lists(oxide) or plain.lists(oxide))
  Rework {
    original,
    swapped: plain,
    outcome: mixer.best_batch(weights, are_kept, batch),
    kept: ingredients.filter(item => is_kept(catalog, item, keep)).map(item => item.material),
    oxides,
    unsupplied: oxides.filter(oxide => original.has(oxide) and not plain.lists(oxide)),
  }
}

// Judges any weights of one blend, and compares them with the old glaze.
data Mixer { blend: Blend, judge: Judge, target: Target }

fn Mixer.new(
  catalog: Catalog,
  blend: Blend,
  limits: [Limit],
  old_blend: Blend,
  given: [Weight],
) -> Mixer fails Problem {
  Mixer {
    blend,
    judge: Judge(catalog, blend, limits),
    target: Target(catalog, old_blend, given, blend),
  }
}

fn Mixer.profile(self, weights: [Weight]) -> Profile fails Problem {
  Profile {
    formula: @blend.formula(weights),
    verdict: @judge.verdict(weights),
    difference: @target.difference(weights),
  }
}

fn Mixer.best_batch(self, weights: [Weight], are_kept: [Bool], batch: Batch) -> Outcome {
  // allow(slow-guard): one more pass over the weights costs nothing beside the search.
  if closest(@judge, weights, batch, max_tries: 0) is :no_mixture { return :no_mixture }

  match @search(weights, region_for(weights, are_kept, batch), batch) {
    :found(steps, closer_may_exist) => {
      found = batch.weigh(@judge, steps) else panic("the search broke a limit")
      profile = @profile(found) catch _ { panic("a batch that passes has some flux") }
      :found(Reworked { weights: found, profile, closer_may_exist })
    }
    :ruled_out => {
      anywhere = Region.up_to(batch.step_count(), weights.size)
      if are_kept.has(true) and @search(weights, anywhere, batch) is not :ruled_out {
        :kept_weights
      } else {
        :too_coarse
      }
    }
    :gave_up => :gave_up
  }
}

fn Mixer.search(self, weights: [Weight], bounds: Region, batch: Batch) -> refine.Outcome {
  start = split_by_weights(batch.step_count(), weights.map(weight => weight.units))
    else panic("an ingredient weighs something")
  goal = Goal {
    limits: constraints_of(@judge),
    bounds,
    difference: @target.on_steps(batch.step),
    start,
  }

  refine(goal, default_max_tries)
}

// Any amount of a material with no oxides gives the same formula, so the search mustn't choose it.
fn is_kept(catalog: Catalog, ingredient: Ingredient, keep: [Text]) -> Bool {
  analysis = catalog.analysis(ingredient.material) else panic("every material has an analysis")
  analysis.contents.all(content => content.percent == 0)
    or keep.any(name => ingredient.is_called(name))
}

fn region_for(weights: [Weight], are_kept: [Bool], batch: Batch) -> Region {
  var region = Region.up_to(batch.step_count(), weights.size)
  total = weights.sum(weight => i128(weight.units))
  for at, weight in weights {
    if not are_kept[at] { continue }
    region.fewest[at] = kept_steps(weight, total, batch.step_count())
    region.most[at] = region.fewest[at]
  }

  region
}

// The nearest number of steps to a weight's share, with halves rounded up. A trace isn't lost.
fn kept_steps(weight: Weight, total: i128, step_count: Int) -> Int {
  if weight == 0 { return 0 }
  max(Int((i128(step_count) * weight.units + total / 2) / total), 1)
}
