// Turns weights of raw materials into a unity formula: the moles of each oxide for each mole of
// flux. The arithmetic is exact, so a glaze that lies right on a limit is never misjudged.
pub module

import big { Integer }
import ./catalog { Catalog, Oxide, Percent, Weight }
import ./linear { Linear }

// Why a recipe gets no verdict.
pub type Problem =
  | no_analysis(materials: List<Text>)
  | no_molecular_weight(oxide: Text)
  | no_flux
  | no_limits

Problem is Shown {
  fn text(self) -> Text {
    match self {
      :no_analysis(materials) => "there is no analysis of {materials.join(" or ")}"
      :no_molecular_weight(oxide) => "there is no molecular weight for {oxide}"
      :no_flux => "the recipe has no flux to measure its oxides against"
      :no_limits => "there are no limits to judge the recipe by"
    }
  }
}

// The exact fraction moles / flux_moles.
pub data Proportion { moles: Integer, flux_moles: Integer } where flux_moles.sign() > 0

pub fn Proportion.to_fixed(self, places: Places, rounding: Round = :half_up) -> Text {
  scaled = @moles.mul_int(10.pow(places)).div_rounded(@flux_moles, rounding)
    else panic("flux_moles is positive")
  digits = scaled.magnitude.decimal().pad_start(places + 1, '0')
  point = digits.size - places
  "{if scaled.negative { "-" } else { "" }}{digits[..point]}.{digits[point..]}"
}

pub type Places = Int where 1 <= it <= 18

pub data Term { oxide: Oxide, proportion: Proportion }

// One oxide that one of a blend's materials supplies.
data Supply { material: Size, oxide: Oxide, percent: Percent }

// A list of materials, all of which have been analyzed, that can be mixed in any weights.
pub type Blend {
  pub readonly materials: List<Text>,
  supplies: List<Supply>,
  oxides: List<Oxide>,
  // A multiple of every molecular weight. Moles are multiplied by it, which keeps them whole, and
  // it cancels out of a proportion.
  common_multiple: Integer,
}

pub fn Blend.new(catalog: Catalog, materials: [Text]) -> Blend fails Problem {
  claim if materials.any(material => catalog.analysis(material) is none) { fails :no_analysis(_) }
  claim if succeeds { result.materials == materials }

  unknown = materials.filter(material => catalog.analysis(material) is none)
  if not unknown.is_empty() { fail :no_analysis(unknown) }

  supplies = find_supplies(catalog, materials)
  oxides = catalog.all_oxides().filter(oxide => supplies.any(supply => supply.oxide == oxide))
  var common_multiple = Integer.from_int(1)
  for oxide in oxides {
    common_multiple = common_multiple.mul_int(oxide.molecular_weight.units)
  }

  Blend { materials, supplies, oxides, common_multiple }
}

fn find_supplies(catalog: Catalog, materials: [Text]) -> List<Supply> fails Problem {
  var supplies = List<Supply>()
  for material, name in materials {
    analysis = catalog.analysis(name) else panic("every material has an analysis")
    for content in analysis.contents {
      if content.percent == 0 { continue }
      oxide = catalog.oxide(content.oxide) else fail :no_molecular_weight(content.oxide)
      supplies.push(Supply { material, oxide, percent: content.percent })
    }
  }

  supplies
}

// The moles of all the oxides that are counted: weight times percent, over molecular weight.
internal fn Blend.moles(self, is_counted: pure fn(Oxide) -> Bool) -> Linear {
  var rates = List.filled(@materials.size, Integer.from_int(0))
  for supply in @supplies {
    if not is_counted(supply.oxide) { continue }
    molecular_weight = Integer.from_int(supply.oxide.molecular_weight.units)
    moles = @common_multiple.mul_int(supply.percent.units).div_rounded(molecular_weight, :down)
      else panic("a molecular weight is positive")
    rates[supply.material] = rates[supply.material].add(moles)
  }

  Linear { rates }
}

// Returns each oxide that the materials supply, in the catalog's order.
pub fn Blend.formula(self, weights: [Weight]) -> List<Term> fails Problem {
  require weights.size == @materials.size

  flux_moles = @moles(oxide => oxide.is_flux).at(weights)
  if flux_moles.sign() <= 0 { fail :no_flux }
  @oxides.map(oxide => {
    moles = @moles(other => other == oxide).at(weights)
    Term { oxide, proportion: Proportion { moles, flux_moles } }
  })
}
