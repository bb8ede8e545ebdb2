// Measures how far a mixture is from an old glaze. Its difference is the sum, over every oxide, of
// the gap between their proportions to the fluxes.
pub module

import big { Integer }
import ./catalog { Catalog, Oxide, Weight }
import ./chemistry { Chemistry }
import ./constraints { Constraint, Ratio }
import ./formula { Blend, Proportion }
import ./linear { Linear, difference }

// An old glaze, and the materials of the mixtures that are compared with it. The claims judge the
// code against this definition of the difference, which never runs.
pub data Comparison { original: Chemistry, given: List<Weight>, mixed: Chemistry }
  where given.size == original.materials.size

// One oxide's proportion in the mixture less that in the old glaze, times `denominator`.
pub spec fn Comparison.gap(self, oxide: Oxide, weights: [Weight]) -> Int {
  require weights.size == @mixed.materials.size

  @mixed.moles(:only(oxide), weights) * @original.moles(:fluxes, @given)
    - @mixed.moles(:fluxes, weights) * @original.moles(:only(oxide), @given)
}

pub spec fn Comparison.numerator(self, weights: [Weight]) -> Int {
  require weights.size == @mixed.materials.size

  @mixed.catalog.listed_oxides().sum(oxide => @gap(oxide, weights).abs())
}

pub spec fn Comparison.denominator(self, weights: [Weight]) -> Int {
  require weights.size == @mixed.materials.size

  @mixed.moles(:fluxes, weights) * @original.moles(:fluxes, @given)
}

// The difference of some weights is the sum of the gaps' sizes, over the denominator.
internal data Target { gaps: List<Linear>, denominator: Linear }

internal fn Target.new(catalog: Catalog, original: Blend, given: [Weight], mixed: Blend) -> Target {
  old_flux = original.moles(:fluxes).at(given)
  flux = mixed.moles(:fluxes)
  var gaps = List<Linear>()
  for oxide in catalog.all_oxides() {
    old_moles = original.moles(:only(oxide)).at(given)
    gap = difference(mixed.moles(:only(oxide)).times(old_flux), 1, flux.times(old_moles), 1)

    // Most of a catalog's oxides are in neither glaze, and would only slow the search.
    if gap.rates.any(rate => not rate.is_zero()) { gaps.push(gap) }
  }

  Target { gaps, denominator: flux.times(old_flux) }
}

// The weights have to supply some flux.
internal fn Target.difference(self, weights: [Weight]) -> Proportion {
  var total = Integer.from_int(0)
  for gap in @gaps { total = total.add(gap.at(weights).abs()) }
  Proportion { moles: total, flux_moles: @denominator.at(weights) }
}

// Restates the difference for the search, which counts in steps.
internal fn Target.on_steps(self, step: Weight) -> Ratio {
  Ratio { terms: @gaps.map(gap => per_step(gap, step)), denominator: per_step(@denominator, step) }
}

fn per_step(amount: Linear, step: Weight) -> Constraint {
  Constraint {
    rates: amount.rates.map(rate => rate.mul_int(step.units)),
    constant: Integer.from_int(0),
  }
}
