// Gets an old glaze back, as nearly as its swap's materials and the potter's limits allow.
pub module

import ./batch { Batch }
import ./catalog { Catalog, Oxide, Weight }
import ./chemistry { Chemistry }
import ./constraints { constraints_of }
import ./formula { Blend, Problem, Proportion, Term, is_formula }
import ./glaze { can_be_judged }
import ./keeping { has_kept_weights, is_kept, region_for, which_are_kept }
import ./limits { Judge, Limit, Verdict, allows_what_meets, are_usable, meets }
import ./linear { is_scaled }
import ./refine { Goal, refine }
import ./scaling { scaled_steps }
import ./search { default_max_tries, is_possible }
import ./simplex { Stalled }
import ./swap { Swap }
import ./target { Comparison, Target }

// What's known of a mixture. Its difference is from the old recipe.
pub data Profile { formula: List<Term>, verdict: Verdict, difference: Proportion }

pub spec fn Profile.is_right(
  self,
  comparison: Comparison,
  limits: [Limit],
  weights: [Weight],
) -> Bool {
  weights.size == comparison.mixed.materials.size
    and is_formula(@formula, comparison.mixed, weights)
    and @verdict.is_right(limits, comparison.mixed, weights)
    and @difference.moles.value() == comparison.numerator(weights)
    and @difference.flux_moles.value() == comparison.denominator(weights)
}

// A formula also lists the oxides of a material that weighs 0, though the mixture has none of them.
fn Profile.lists(self, oxide: Oxide) -> Bool { @formula.any(term => term.oxide == oxide) }

pub fn Profile.has(self, oxide: Oxide) -> Bool {
  @formula.any(term => term.oxide == oxide and term.proportion.moles.sign() > 0)
}

// The weights are in the order of the swap's ingredients.
pub data Reworked { weights: List<Weight>, profile: Profile, closer_may_exist: Bool }

// `no_mixture`, `too_coarse` and `gave_up` mean what they do in `closest.Closest`.
pub type Outcome =
  | found(Reworked)
  | no_mixture
  | too_coarse
  | kept_weights  // No batch with the kept weights passes, though others may.
  | gave_up

pub data Rework {
  original: Profile,
  swapped: Profile,
  outcome: Outcome,
  kept: List<Text>,
  oxides: List<Oxide>,      // What either recipe's materials supply, in the catalog's order.
  unsupplied: List<Oxide>,  // The old glaze has these, and no material of the swap does.
}

// Whether the outcome can be right, given that some other mixture passes.
pub spec fn Outcome.allows_for(
  self,
  other: [Weight],
  comparison: Comparison,
  weights: [Weight],
  are_kept: [Bool],
  batch: Batch,
) -> Bool {
  could_be_rework = batch.is_made_of(other) and has_kept_weights(other, weights, are_kept, batch)
  is_the_swap = is_scaled(weights, other, batch.size.units, weights.sum(weight => weight.units))
  match self {
    :found(found) => if could_be_rework {
      (found.closer_may_exist or not comparison.beats(other, found.weights, 5))
        and not (is_the_swap and comparison.beats(other, found.weights, 0))
    }
    :no_mixture => false
    :too_coarse => not batch.is_made_of(other)
    :kept_weights => not could_be_rework
    :gave_up => not (could_be_rework and is_the_swap)
  }
}

// Ignores any material in `keep` that the swap doesn't list.
pub fn rework(catalog: Catalog, swap: Swap, keep: [Text], limits: [Limit], batch: Batch) -> Rework
    fails Problem {
  spec old_weights = swap.original.weights()
  spec swap_weights = swap.recipe.weights()
  spec before = Chemistry { catalog, materials: swap.original.materials() }
  spec after = Chemistry { catalog, materials: swap.recipe.materials() }
  spec comparison = Comparison { original: before, given: old_weights, mixed: after }
  spec kept = which_are_kept(catalog, swap.recipe.ingredients, keep)

  claim terminates
  claim succeeds
    == (can_be_judged(before, old_weights, limits) and can_be_judged(after, swap_weights, limits))
  claim if succeeds {
    result.original.is_right(Comparison { ..comparison, mixed: before }, limits, old_weights)
      and result.swapped.is_right(comparison, limits, swap_weights)
  }

  // A rework adds up to the batch, passes as it will be weighed, and has the kept weights.
  claim if succeeds and result.outcome is :found(found) {
    batch.is_made_of(found.weights)
      and meets(limits, after, found.weights)
      and has_kept_weights(found.weights, swap_weights, kept, batch)
      and found.profile.is_right(comparison, limits, found.weights)
  }

  // The potter is only told to stop looking when there's nothing, or nothing closer, to find.
  claim if succeeds {
    every other: List<Weight> {
      if meets(limits, after, other) {
        result.outcome.allows_for(other, comparison, swap_weights, kept, batch)
      }
    }
  }

  given = swap.original.weights()
  old_blend = Blend(catalog, swap.original.materials())
  original = Mixer(catalog, old_blend, limits, old_blend, given).profile(given)

  weights = swap.recipe.weights()
  mixer = Mixer(catalog, Blend(catalog, swap.recipe.materials()), limits, old_blend, given)
  swapped = mixer.profile(weights)

  ingredients = swap.recipe.ingredients
  are_kept = which_are_kept(catalog, ingredients, keep)
  oxides = catalog.all_oxides().filter(oxide => original.lists(oxide) or swapped.lists(oxide))
  Rework {
    original,
    swapped,
    outcome: mixer.best_batch(weights, are_kept, batch),
    kept: ingredients.filter(item => is_kept(catalog, item, keep)).map(item => item.material),
    oxides,
    unsupplied: oxides.filter(oxide => original.has(oxide) and not swapped.lists(oxide)),
  }
}

// Judges any weights of one blend, and compares them with the old glaze.
type Mixer {
  blend: Blend,
  judge: Judge,
  target: Target,
  comparison: ProofOnly<Comparison>,
  limits: ProofOnly<List<Limit>>,
}
  claim identical(@blend.chemistry, @comparison.mixed)
  claim @judge.follows(@comparison.mixed) and @judge.rules.map(rule => rule.limit) == @limits
  claim @target.follows(@comparison)

fn Mixer.new(
  catalog: Catalog,
  blend: Blend,
  limits: [Limit],
  old_blend: Blend,
  given: [Weight],
) -> Mixer fails Problem {
  spec comparison = Comparison { original: old_blend.chemistry, given, mixed: blend.chemistry }

  proved require given.size == old_blend.materials.size, identical(catalog, blend.chemistry.catalog)
  claim succeeds == are_usable(limits, catalog)
  claim if succeeds {
    identical(result.comparison, comparison) and result.limits == limits
  }

  Mixer {
    blend,
    judge: Judge(catalog, blend, limits),
    target: Target(catalog, old_blend, given, blend),
    comparison: proof_only(comparison),
    limits: proof_only(limits),
  }
}

fn Mixer.profile(self, weights: [Weight]) -> Profile fails Problem {
  proved require weights.size == @comparison.mixed.materials.size
  claim succeeds == (@comparison.mixed.moles(:fluxes, weights) > 0)
  claim if succeeds { result.is_right(@comparison, @limits, weights) }

  Profile {
    formula: @blend.formula(weights),
    verdict: @judge.verdict(weights),
    difference: @target.difference(weights),
  }
}

fn Mixer.best_batch(self, weights: [Weight], are_kept: [Bool], batch: Batch) -> Outcome {
  proved require weights.size == @comparison.mixed.materials.size, are_kept.size == weights.size
  claim if result is :found(found) {
    batch.is_made_of(found.weights)
      and meets(@limits, @comparison.mixed, found.weights)
      and has_kept_weights(found.weights, weights, are_kept, batch)
      and found.profile.is_right(@comparison, @limits, found.weights)
  }

  claim every other: List<Weight> {
    if meets(@limits, @comparison.mixed, other) {
      result.allows_for(other, @comparison, weights, are_kept, batch)
    }
  }

  proof allows_what_meets(@judge, @limits, @comparison.mixed)
  if not @judge.passes(weights) and @rules_out_every_mixture() { return :no_mixture }
  outcome = @search(weights, are_kept, batch)

  // The kept weights aren't to blame if no batch would pass without them.
  none_kept = List.filled(weights.size, false)
  if outcome is :kept_weights and @search(weights, none_kept, batch) is :too_coarse {
    :too_coarse
  } else {
    outcome
  }
}

// A solver that stalls has ruled nothing out.
fn Mixer.rules_out_every_mixture(self) -> Bool {
  claim every mixture: List<Weight> {
    if result and mixture.size == @judge.ingredient_count() { not @judge.allows(mixture) }
  }

  not (is_possible(constraints_of(@judge), @judge.ingredient_count()) catch Stalled(_) { true })
}

fn Mixer.search(self, weights: [Weight], are_kept: [Bool], batch: Batch) -> Outcome {
  proved require weights.size == @comparison.mixed.materials.size, are_kept.size == weights.size
  claim if result is :found(found) {
    batch.is_sound(@judge, found.weights)
      and has_kept_weights(found.weights, weights, are_kept, batch)
      and found.profile.is_right(@comparison, @limits, found.weights)
  }

  claim every other: List<Weight> {
    if other.size == weights.size and @judge.allows(other) {
      result.allows_for(other, @comparison, weights, are_kept, batch)
    }
  }

  goal = @goal(weights, are_kept, batch)
  match refine(goal, default_max_tries) {
    :found(steps, closer_may_exist) => {
      found = batch.weigh_answer(@judge, steps)
      profile = @profile(found) catch _ { panic("a batch that passes has some flux") }
      :found(Reworked { weights: found, profile, closer_may_exist })
    }
    :ruled_out => if are_kept.has(true) { :kept_weights } else { :too_coarse }
    :gave_up => :gave_up
  }
}

// Restates the job for the search, which counts in steps.
fn Mixer.goal(self, weights: [Weight], are_kept: [Bool], batch: Batch) -> Goal {
  proved require weights.size == @comparison.mixed.materials.size, are_kept.size == weights.size
  claim result.start.sum() == batch.step_count()
  claim every other: List<Weight> {
    if batch.is_sound(@judge, other) {
      steps = batch.weighing(other).steps
      result.admits(steps) == has_kept_weights(other, weights, are_kept, batch)
        and result.difference.numerator(steps) == @comparison.numerator(other)
        and result.difference.denominator.room(steps) == @comparison.denominator(other)
        and (steps == result.start
          or not is_scaled(weights, other, batch.size.units, weights.sum(weight => weight.units)))
    }
  }

  Goal {
    limits: constraints_of(@judge),
    bounds: region_for(weights, are_kept, batch),
    difference: @target.on_steps(batch.step),
    start: scaled_steps(weights, batch),
  }
}
