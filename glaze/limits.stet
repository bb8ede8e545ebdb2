// Judges a blend's weights against the potter's limits.
pub module

import ./catalog { Catalog, Number, Weight }
import ./chemistry { Chemistry, Group }
import ./formula { Blend, Problem, Proportion, measures }
import ./linear { Condition, Linear, all_hold, is_scaled, subtract_multiples }

// Moles for each mole of flux.
pub type Bound = Number where it >= 0

// How many of a Bound's smallest units make 1.
pub const unity = 1_000_000

claim every bound: Bound { (bound.units == unity) == (bound == 1) }

// A limit on one oxide, or on the sum of several. Both ends are allowed.
pub data Limit { oxides: List<Text>, min: Bound = 0, max: Bound? = none }
  where not oxides.is_empty(), min <= (max else min)

pub fn Limit.name(self) -> Text { @oxides.join("+") }

pub type Standing = low | ok | high
pub data Finding { limit: Limit, proportion: Proportion, standing: Standing }

// A finding for each limit, in order. It's about those limits alone, and not about food safety.
pub data Verdict { findings: List<Finding> }

pub fn Verdict.passes(self) -> Bool { @findings.all(finding => finding.standing == :ok) }

// Where the fraction moles / flux_moles stands.
pub spec fn standing_of(limit: Limit, moles: Int, flux_moles: Int) -> Standing {
  if moles * unity < limit.min.units * flux_moles { return :low }
  if limit.max is some(top) and moles * unity > top.units * flux_moles { return :high }
  :ok
}

// Where a mixture of some materials stands, by the moles of the limit's own oxides.
pub spec fn Limit.standing_in(self, chemistry: Chemistry, weights: [Weight]) -> Standing {
  require weights.size == chemistry.materials.size

  standing_of(self, chemistry.moles(:named(@oxides), weights), chemistry.moles(:fluxes, weights))
}

// What it means to pass: there's a weight for each material and some flux, and no limit is broken.
pub spec fn meets(limits: [Limit], chemistry: Chemistry, weights: [Weight]) -> Bool {
  weights.size == chemistry.materials.size
    and chemistry.moles(:fluxes, weights) > 0
    and every limit in limits { limit.standing_in(chemistry, weights) == :ok }
}

// Whether each limit has its finding, with the true proportion and the true standing.
pub spec fn Verdict.is_right(
  self,
  limits: [Limit],
  chemistry: Chemistry,
  weights: [Weight],
) -> Bool {
  require weights.size == chemistry.materials.size

  @findings.size == limits.size and every at, finding in @findings {
    finding.limit == limits[at]
      and finding.proportion.is_of(chemistry, :named(limits[at].oxides), weights)
      and finding.standing == limits[at].standing_in(chemistry, weights)
  }
}

// Whether there's a limit, and every oxide that a limit names has a molecular weight.
pub spec fn are_usable(limits: [Limit], catalog: Catalog) -> Bool {
  limits.size > 0 and every limit in limits {
    every name in limit.oxides { catalog.oxide(name) is not none }
  }
}

fn Limit.standing(self, proportion: Proportion) -> Standing {
  claim result == standing_of(self, proportion.moles.value(), proportion.flux_moles.value())

  if compare(proportion, @min) < 0 { return :low }
  if @max is some(top) and compare(proportion, top) > 0 { return :high }
  :ok
}

fn compare(proportion: Proportion, bound: Bound) -> Int {
  proportion.moles.mul_int(unity).compare(proportion.flux_moles.mul_int(bound.units))
}

// A limit, and the moles that it applies to.
pub data Rule { limit: Limit, moles: Linear }

// One blend's chemistry and limits, which can judge any weights of its materials.
pub type Judge { pub readonly flux_moles: Linear, pub readonly rules: List<Rule> }
  claim every rule in @rules { rule.moles.rates.size == @flux_moles.rates.size }

pub fn Judge.new(catalog: Catalog, blend: Blend, limits: [Limit]) -> Judge fails Problem {
  claim succeeds == are_usable(limits, catalog)
  claim if succeeds { result.rules.map(rule => rule.limit) == limits }
  claim if succeeds { result.follows(blend.chemistry) }

  // Anything would pass no limits at all, and a misspelled oxide would be under any maximum.
  if limits.is_empty() { fail :no_limits }
  rules = limits.map(limit => {
    if limit.oxides.first_where(name => catalog.oxide(name) is none) is some(unknown) {
      fail Problem.no_molecular_weight(unknown)
    }

    Rule { limit, moles: blend.moles(:named(limit.oxides)) }
  })

  Judge { flux_moles: blend.moles(:fluxes), rules }
}

// Whether its flux is the moles of the fluxes, and each rule's moles are those of its own oxides.
pub spec fn Judge.follows(self, chemistry: Chemistry) -> Bool {
  measures(@flux_moles, chemistry, :fluxes)
    and every rule in @rules { measures(rule.moles, chemistry, :named(rule.limit.oxides)) }
}

pub fn Judge.ingredient_count(self) -> Size { @flux_moles.rates.size }

pub spec fn Judge.standing(self, rule: Rule, weights: [Weight]) -> Standing {
  standing_of(rule.limit, rule.moles.value(weights), @flux_moles.value(weights))
}

// Whether there's some flux and no limit is broken, by the judge's own count of the moles.
pub spec fn Judge.allows(self, weights: [Weight]) -> Bool {
  @flux_moles.value(weights) > 0 and every rule in @rules { @standing(rule, weights) == :ok }
}

pub proof fn allows_what_meets(judge: Judge, limits: [Limit], chemistry: Chemistry) {
  require judge.follows(chemistry), judge.rules.map(rule => rule.limit) == limits
  claim every weights: List<Weight> {
    if weights.size == chemistry.materials.size {
      judge.allows(weights) == meets(limits, chemistry, weights)
    }
  }
}

pub fn Judge.verdict(self, weights: [Weight]) -> Verdict fails Problem {
  require weights.size == @ingredient_count()
  claim fails == (@flux_moles.value(weights) <= 0)
  claim if succeeds {
    result.findings.size == @rules.size and every i, rule in @rules {
      result.findings[i].limit == rule.limit
        and result.findings[i].proportion.moles.value() == rule.moles.value(weights)
        and result.findings[i].proportion.flux_moles.value() == @flux_moles.value(weights)
        and result.findings[i].standing == @standing(rule, weights)
    }
  }

  claim if succeeds { result.passes() == @allows(weights) }

  flux_moles = @flux_moles.at(weights)
  if flux_moles.sign() <= 0 { fail :no_flux }
  var findings = List<Finding>()
  for rule in @rules {
    proportion = Proportion { moles: rule.moles.at(weights), flux_moles }
    findings.push(Finding {
      limit: rule.limit,
      proportion,
      standing: rule.limit.standing(proportion),
    })
  }

  Verdict { findings }
}

// Weights that supply no flux get no verdict, so they don't pass.
pub fn Judge.passes(self, weights: [Weight]) -> Bool {
  require weights.size == @ingredient_count()
  claim result == @allows(weights)

  verdict = @verdict(weights) catch _ { return false }
  verdict.passes()
}

// Restates the limits without division, which makes them linear in the weights.
internal fn Judge.conditions(self) -> List<Condition> {
  claim every weights: List<Weight> { all_hold(result, weights) == @allows(weights) }
  claim every condition in result { condition.amount.rates.size == @ingredient_count() }

  var conditions: List<Condition> = [Condition { amount: @flux_moles, least: 1 }]
  for at, rule in @rules {
    invariant every weights: List<Weight> {
      all_hold(conditions, weights)
        == (@flux_moles.value(weights) > 0
          and every i in 0..at { @standing(@rules[i], weights) == :ok })
    }

    conditions.append(rule.conditions(@flux_moles))
  }

  conditions
}

fn Rule.conditions(self, flux_moles: Linear) -> List<Condition> {
  require @moles.rates.size == flux_moles.rates.size
  claim every weights: List<Weight> {
    all_hold(result, weights)
      == (standing_of(@limit, @moles.value(weights), flux_moles.value(weights)) == :ok)
  }

  not_low = Condition { amount: subtract_multiples(@moles, unity, flux_moles, @limit.min.units) }
  top = @limit.max else return [not_low]
  [not_low, Condition { amount: subtract_multiples(flux_moles, top.units, @moles, unity) }]
}

// Scaling the whole batch, by any fraction, changes neither whether there's a verdict nor what's
// low or high in it.
pub proof fn scaling_keeps_the_standings(
  limits: [Limit],
  chemistry: Chemistry,
  weights: [Weight],
  scaled: [Weight],
  up: Int,
  down: Int,
) {
  require weights.size == chemistry.materials.size, is_scaled(weights, scaled, up, down)
  claim (chemistry.moles(:fluxes, scaled) > 0) == (chemistry.moles(:fluxes, weights) > 0)
  claim every limit in limits {
    limit.standing_in(chemistry, scaled) == limit.standing_in(chemistry, weights)
  } by {
    moles_scale(chemistry, :named(limit.oxides), weights, scaled, up, down)
    standing_scales(
      limit,
      chemistry.moles(:named(limit.oxides), weights),
      chemistry.moles(:fluxes, weights),
      chemistry.moles(:named(limit.oxides), scaled),
      chemistry.moles(:fluxes, scaled),
      up,
      down,
    )
  }

  moles_scale(chemistry, :fluxes, weights, scaled, up, down)
}

proof fn moles_scale(
  chemistry: Chemistry,
  group: Group,
  weights: [Weight],
  scaled: [Weight],
  up: Int,
  down: Int,
) {
  require weights.size == chemistry.materials.size, is_scaled(weights, scaled, up, down)
  claim chemistry.moles(group, scaled) * down == chemistry.moles(group, weights) * up

  spec all = range_list(0, weights.size)
  spec names = chemistry.materials
  sum_scaled(
    all,
    up,
    i => chemistry.moles_per_unit(group, names[i]) * weights[i].units,
    i => chemistry.moles_per_unit(group, names[i]) * (weights[i].units * up),
  )
  sum_scaled(
    all,
    down,
    i => chemistry.moles_per_unit(group, names[i]) * scaled[i].units,
    i => chemistry.moles_per_unit(group, names[i]) * (weights[i].units * up),
  )
}

proof fn standing_scales(
  limit: Limit,
  moles: Int,
  flux: Int,
  new_moles: Int,
  new_flux: Int,
  up: Int,
  down: Int,
) {
  require up > 0, down > 0, new_moles * down == moles * up, new_flux * down == flux * up
  claim standing_of(limit, new_moles, new_flux) == standing_of(limit, moles, flux)
}
