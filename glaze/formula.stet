// Turns weights of raw materials into a unity formula: the moles of each oxide for each mole of
// flux. The arithmetic is exact, so a glaze that lies right on a limit is never misjudged.
pub module

import big { Integer }
import decimal
import ./catalog { Catalog, Content, Oxide, Percent, Weight }
import ./chemistry { Chemistry, Group, contents_of, product_of_weights }
import ./linear { Linear, floor_quotient }
import ./names { name_key }

// Why a recipe gets no verdict.
pub type Problem =
  | no_analysis(materials: List<Text>)
  | incomplete_analysis(totals: List<Total>)
  | no_molecular_weight(oxide: Text)
  | no_flux
  | no_limits

Problem is Shown {
  fn text(self) -> Text {
    match self {
      :no_analysis(materials) => "there is no analysis of {materials.join(" or ")}"
      :incomplete_analysis(totals) => {
        listed = totals.map(total => total.text()).join(", ")
        "an analysis must add up to between 95% and 105% with its LOI: {listed}"
      }
      :no_molecular_weight(oxide) => "there is no molecular weight for {oxide}"
      :no_flux => "the recipe has no flux to measure its oxides against"
      :no_limits => "there are no limits to judge the recipe by"
    }
  }
}

// What a material's analysis adds up to, in millionths of a percent.
pub data Total { material: Text, millionths: i128 }

Total is Shown {
  fn text(self) -> Text {
    "{@material} has {decimal.text(@millionths, 6).without_trailing_zeros()}%"
  }
}

// The exact fraction moles / flux_moles.
pub data Proportion { moles: Integer, flux_moles: Integer } where flux_moles.sign() > 0

pub fn Proportion.to_fixed(self, places: Places, rounding: Round = :half_up) -> Text {
  scaled = @moles.mul_int(10.pow(places)).div_rounded(@flux_moles, rounding)
    else panic("flux_moles is positive")
  digits = scaled.magnitude.decimal().pad_start(places + 1, '0')
  point = digits.size - places
  "{if scaled.negative { "-" } else { "" }}{digits[..point]}.{digits[point..]}"
}

pub type Places = Int where 1 <= it <= 18

pub data Term { oxide: Oxide, proportion: Proportion }

// One oxide that a material supplies.
data Supply { oxide: Oxide, percent: Percent }

// A list of materials, all of which have been analyzed, that can be mixed in any weights.
pub type Blend {
  pub readonly materials: List<Text>,
  pub readonly chemistry: ProofOnly<Chemistry>,
  supplies: List<List<Supply>>,  // There's a list for each material.
  oxides: List<Oxide>,
  // A multiple of every molecular weight. Moles are multiplied by it, which keeps them whole, and
  // it cancels out of a proportion.
  common_multiple: Integer,
}
  claim @materials == @chemistry.materials
  // Every verdict, range and suggestion starts from a Blend, so this covers them all.
  claim @chemistry.has_complete_analyses()
  claim are_supplies(@supplies, @chemistry)
  claim @oxides == @chemistry.oxides()
  claim @common_multiple.value() == @chemistry.scale()

spec fn are_supplies(supplies: [List<Supply>], chemistry: Chemistry) -> Bool {
  supplies.size == chemistry.materials.size and every at, material in chemistry.materials {
    are_found_in(supplies[at], chemistry.catalog, contents_of(chemistry.catalog, material))
  }
}

spec fn are_found_in(supplies: [Supply], catalog: Catalog, contents: [Content]) -> Bool {
  supplies.size == contents.size and every at, content in contents {
    catalog.oxide(content.oxide) == supplies[at].oxide and content.percent == supplies[at].percent
  }
}

pub fn Blend.new(catalog: Catalog, materials: [Text]) -> Blend fails Problem {
  spec chemistry = Chemistry { catalog, materials }

  claim never panics
  claim if materials.any(material => catalog.analysis(material) is none) { fails :no_analysis(_) }
  claim if chemistry.is_analyzed() and not chemistry.has_complete_analyses() {
    fails :incomplete_analysis(_)
  }

  claim succeeds
    == (chemistry.is_analyzed()
      and chemistry.has_complete_analyses()
      and chemistry.has_molecular_weights())
  claim if succeeds {
    result.materials == materials and identical(result.chemistry, chemistry)
  }

  unknown = materials.filter(material => catalog.analysis(material) is none)
  if not unknown.is_empty() { fail :no_analysis(unknown) }

  incomplete = incomplete_totals(catalog, materials)
  if not incomplete.is_empty() { fail :incomplete_analysis(incomplete) }

  var supplies = List<List<Supply>>()
  for at, material in materials {
    invariant supplies.size == at
    invariant every i in 0..at {
      are_found_in(supplies[i], catalog, contents_of(catalog, materials[i]))
    }

    supplies.push(find_supplies(catalog, material))
  }

  oxides = supplied_oxides(catalog, supplies, proof_only(chemistry))
  var common_multiple = Integer.from_int(1)
  for at, oxide in oxides {
    invariant common_multiple.value() == product_of_weights(oxides[..at])

    common_multiple = common_multiple.mul_int(oxide.molecular_weight.units)
  }

  Blend { materials, chemistry: proof_only(chemistry), supplies, oxides, common_multiple }
}

// Names each material once, in order, even if a library caller lists it twice.
fn incomplete_totals(catalog: Catalog, materials: [Text]) -> List<Total> {
  claim result.is_empty() == Chemistry { catalog, materials }.has_complete_analyses()

  var totals = Map<Text, Total>()
  for at, material in materials {
    invariant totals.is_empty()
      == Chemistry { catalog, materials: materials[..at] }.has_complete_analyses()

    if catalog.analysis(material) is some(analysis) and not analysis.is_complete() {
      total = Total { material, millionths: analysis.total_millionths() }
      _ = totals.get_or_insert(name_key(material), total)
    }
  }

  totals.values()
}

fn supplied_oxides(
  catalog: Catalog,
  supplies: [List<Supply>],
  chemistry: ProofOnly<Chemistry>,
) -> List<Oxide> {
  proved require identical(catalog, chemistry.catalog), are_supplies(supplies, chemistry)
  claim result == chemistry.oxides()

  prove every oxide in catalog.listed_oxides() {
    is_supplied(supplies, oxide) == chemistry.supplies(oxide)
  } by {
    supplied_alike(supplies, chemistry, oxide)
  }

  proof filter_same(
    catalog.listed_oxides(),
    oxide => is_supplied(supplies, oxide),
    oxide => chemistry.supplies(oxide),
  )
  catalog.all_oxides().filter(oxide => is_supplied(supplies, oxide))
}

proof fn supplied_alike(supplies: [List<Supply>], chemistry: Chemistry, oxide: Oxide) {
  require are_supplies(supplies, chemistry)
  claim is_supplied(supplies, oxide) == chemistry.supplies(oxide)
}

fn is_supplied(supplies: [List<Supply>], oxide: Oxide) -> Bool {
  supplies.any(supplied => supplied.any(supply => supply.oxide == oxide))
}

fn find_supplies(catalog: Catalog, material: Str) -> List<Supply> fails Problem {
  spec contents = contents_of(catalog, material)

  claim succeeds == every content in contents { catalog.oxide(content.oxide) is not none }
  claim if succeeds { are_found_in(result, catalog, contents) }

  analysis = catalog.analysis(material) else panic("every material has an analysis")
  analysis.contents.filter(content => content.percent > 0).map(content => {
    oxide = catalog.oxide(content.oxide) else fail Problem.no_molecular_weight(content.oxide)
    Supply { oxide, percent: content.percent }
  })
}

// The moles of a group's oxides: weight times percent, over molecular weight.
internal fn Blend.moles(self, group: Group) -> Linear {
  claim measures(result, @chemistry, group)

  Linear { rates: List.filled_by(@materials.size, material => @moles_per_unit(group, material)) }
}

fn Blend.moles_per_unit(self, group: Group, material: Size) -> Integer {
  require material < @materials.size
  claim result.value() == @chemistry.moles_per_unit(group, @materials[material])

  spec contents = contents_of(@chemistry.catalog, @materials[material])
  prove are_found_in(@supplies[material], @chemistry.catalog, contents)
  var total = Integer.from_int(0)
  for at, supply in @supplies[material] {
    invariant total.value() == contents[..at].sum(content => @chemistry.moles_from(group, content))

    prove @chemistry.catalog.oxide(contents[at].oxide) == supply.oxide
    prove contents[at].percent == supply.percent
    prove @chemistry.catalog.oxide(supply.oxide.name) == supply.oxide
    proof moles_of_supply(@chemistry, group, contents[at], supply)
    spec before = total.value()
    if supply.is_in(group) { total = total.add(supply.moles(@common_multiple)) }
    prove total.value() == before + @chemistry.moles_from(group, contents[at])
  }

  total
}

fn Supply.is_in(self, group: Group) -> Bool {
  claim every chemistry: Chemistry {
    if chemistry.catalog.oxide(@oxide.name) == @oxide { result == chemistry.is_in(group, @oxide) }
  }

  match group {
    :fluxes => @oxide.is_flux
    :only(oxide) => @oxide == oxide
    :named(names) => names.any(name => @oxide.is_called(name))
  }
}

spec fn Supply.exact_moles(self, scale: Int) -> Int {
  opaque

  scale * @percent.units / @oxide.molecular_weight.units
}

proof fn moles_of_supply(chemistry: Chemistry, group: Group, content: Content, supply: Supply) {
  require chemistry.catalog.oxide(content.oxide) == supply.oxide, content.percent == supply.percent
  claim chemistry.moles_from(group, content)
    == if chemistry.is_in(group, supply.oxide) { supply.exact_moles(chemistry.scale()) } else { 0 }
}

fn Supply.moles(self, scale: Integer) -> Integer {
  proved require scale.value() > 0
  claim result.value() == @exact_moles(scale.value())

  floor_quotient(scale.mul_int(@percent.units), Integer.from_int(@oxide.molecular_weight.units))
}

// Whether an amount is the moles of a group's oxides, whatever the weights.
pub spec fn measures(amount: Linear, chemistry: Chemistry, group: Group) -> Bool {
  amount.rates.size == chemistry.materials.size and every weights: List<Weight> {
    if weights.size == chemistry.materials.size {
      amount.value(weights) == chemistry.moles(group, weights)
    }
  }
}

// Returns each oxide that the materials supply, in the catalog's order.
pub fn Blend.formula(self, weights: [Weight]) -> List<Term> fails Problem {
  require weights.size == @materials.size
  claim if @chemistry.moles(:fluxes, weights) > 0 {
    succeeds and is_formula(result, @chemistry, weights)
  } else {
    fails :no_flux
  }

  flux_moles = @moles(:fluxes).at(weights)
  if flux_moles.sign() <= 0 { fail :no_flux }
  @oxides.map(oxide => {
    moles = @moles(:only(oxide)).at(weights)
    Term { oxide, proportion: Proportion { moles, flux_moles } }
  })
}

pub spec fn is_formula(terms: [Term], chemistry: Chemistry, weights: [Weight]) -> Bool {
  require weights.size == chemistry.materials.size

  terms.map(term => term.oxide) == chemistry.oxides()
    and every term in terms { term.proportion.is_of(chemistry, :only(term.oxide), weights) }
}

// Whether this is the moles of a group's oxides for each mole of flux.
pub spec fn Proportion.is_of(self, chemistry: Chemistry, group: Group, weights: [Weight]) -> Bool {
  require weights.size == chemistry.materials.size

  @moles.value() == chemistry.moles(group, weights)
    and @flux_moles.value() == chemistry.moles(:fluxes, weights)
}
