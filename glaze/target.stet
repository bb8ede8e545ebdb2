// Measures how far a mixture is from an old glaze. Its difference is the sum, over every oxide, of
// the gap between their proportions to the fluxes.
pub module

import big { Integer }
import ./catalog { Catalog, Oxide, Weight }
import ./chemistry { Chemistry }
import ./constraints { Constraint, Ratio, Weighing }
import ./formula { Blend, Proportion }
import ./linear { Linear, is_below, subtract_multiples }

// An old glaze, and the materials of the mixtures that are compared with it. The claims judge the
// code against this definition of the difference, which never runs.
pub data Comparison { original: Chemistry, given: List<Weight>, mixed: Chemistry }
  where given.size == original.materials.size

// One oxide's proportion in the mixture less that in the old glaze, times `denominator`.
pub spec fn Comparison.gap(self, oxide: Oxide, weights: [Weight]) -> Int {
  require weights.size == @mixed.materials.size

  @mixed.moles(:only(oxide), weights) * @original.moles(:fluxes, @given)
    - @mixed.moles(:fluxes, weights) * @original.moles(:only(oxide), @given)
}

pub spec fn Comparison.numerator(self, weights: [Weight]) -> Int {
  require weights.size == @mixed.materials.size

  @mixed.catalog.listed_oxides().sum(oxide => @gap(oxide, weights).abs())
}

pub spec fn Comparison.denominator(self, weights: [Weight]) -> Int {
  require weights.size == @mixed.materials.size

  @mixed.moles(:fluxes, weights) * @original.moles(:fluxes, @given)
}

// Whether a's difference is less than b's by more than some thousandths.
pub spec fn Comparison.beats(self, a: [Weight], b: [Weight], thousandths: Int) -> Bool {
  a.size == @mixed.materials.size
    and b.size == a.size
    and is_below(@numerator(a), @denominator(a), @numerator(b), @denominator(b), thousandths)
}

// The difference of some weights is the sum of the gaps' sizes, over the denominator.
internal data Target { gaps: List<Linear>, denominator: Linear }

internal spec fn Target.numerator(self, weights: [Weight]) -> Int {
  @gaps.sum(gap => gap.value(weights).abs())
}

internal spec fn Target.follows(self, comparison: Comparison) -> Bool {
  every weights: List<Weight> {
    if weights.size == comparison.mixed.materials.size {
      @numerator(weights) == comparison.numerator(weights)
        and @denominator.value(weights) == comparison.denominator(weights)
    }
  }
}

internal fn Target.new(catalog: Catalog, original: Blend, given: [Weight], mixed: Blend) -> Target {
  spec comparison = Comparison { original: original.chemistry, given, mixed: mixed.chemistry }

  require given.size == original.materials.size
  proved require identical(catalog, mixed.chemistry.catalog)
  claim result.follows(comparison)

  old_flux = original.moles(:fluxes).at(given)
  flux = mixed.moles(:fluxes)
  var gaps = List<Linear>()
  oxides = catalog.all_oxides()
  for at, oxide in oxides {
    invariant every weights: List<Weight> {
      if weights.size == mixed.materials.size {
        gaps.sum(done => done.value(weights).abs())
          == oxides[..at].sum(done => comparison.gap(done, weights).abs())
      }
    }

    old_moles = original.moles(:only(oxide)).at(given)
    gap = subtract_multiples(mixed.moles(:only(oxide)).times(old_flux), 1, flux.times(old_moles), 1)
    prove every weights: List<Weight> {
      if weights.size == mixed.materials.size {
        gap.value(weights) == comparison.gap(oxide, weights)
      }
    }

    // Most of a catalog's oxides are in neither glaze, and would only slow the search.
    if not gap.is_zero() { gaps.push(gap) }
  }

  Target { gaps, denominator: flux.times(old_flux) }
}

// The weights have to supply some flux.
internal fn Target.difference(self, weights: [Weight]) -> Proportion {
  claim result.moles.value() == @numerator(weights)
  claim result.flux_moles.value() == @denominator.value(weights)

  var total = Integer.from_int(0)
  for at, gap in @gaps {
    invariant total.value() == @gaps[..at].sum(done => done.value(weights).abs())

    total = total.add(gap.at(weights).abs())
  }

  Proportion { moles: total, flux_moles: @denominator.at(weights) }
}

// Restates the difference for the search, which counts in steps.
internal fn Target.on_steps(self, step: Weight) -> Ratio {
  claim every weighing: Weighing {
    if weighing.is_exact() and weighing.step == step.units {
      result.numerator(weighing.steps) == @numerator(weighing.weights)
        and result.denominator.room(weighing.steps) == @denominator.value(weighing.weights)
    }
  }

  Ratio { terms: @gaps.map(gap => per_step(gap, step)), denominator: per_step(@denominator, step) }
}

fn per_step(amount: Linear, step: Weight) -> Constraint {
  claim every weighing: Weighing {
    if weighing.is_exact() and weighing.step == step.units {
      result.room(weighing.steps) == amount.value(weighing.weights)
    }
  } by {
    sum_same(
      range_list(0, weighing.steps.size),
      i => result.rate(i) * weighing.steps[i],
      i => amount.rate(i) * weighing.weights[i].units,
    )
  }

  Constraint {
    rates: amount.rates.map(rate => rate.mul_int(step.units)),
    constant: Integer.from_int(0),
  }
}
