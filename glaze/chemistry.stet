// What the catalog says is in a mixture of some materials. The claims judge the code against these
// definitions, which never run, so they mustn't share any arithmetic with it.
pub module

import ./catalog { Analysis, Catalog, Content, Oxide, Weight }

pub data Chemistry { catalog: Catalog, materials: List<Text> }

// Whether every material has an analysis.
pub spec fn Chemistry.is_analyzed(self) -> Bool {
  every material in @materials { @catalog.analysis(material) is not none }
}

// Whether each of the materials' analyses accounts for about all of its weight.
pub spec fn Chemistry.has_complete_analyses(self) -> Bool {
  every material in @materials {
    if @catalog.analysis(material) is some(analysis) { adds_up(analysis) }
  }
}

pub spec fn adds_up(analysis: Analysis) -> Bool {
  95 <= analysis.contents.sum(content => content.percent) + analysis.loss_on_ignition <= 105
}

// Whether every oxide that a material supplies has a molecular weight.
pub spec fn Chemistry.has_molecular_weights(self) -> Bool {
  every material in @materials {
    every content in contents_of(@catalog, material) { @catalog.oxide(content.oxide) is not none }
  }
}

// The oxides that a material's analysis puts above 0%.
pub spec fn contents_of(catalog: Catalog, material: Str) -> [Content] {
  analysis = catalog.analysis(material) else return []
  analysis.contents.filter(content => content.percent > 0)
}

pub spec fn Chemistry.supplies(self, oxide: Oxide) -> Bool {
  any material in @materials {
    any content in contents_of(@catalog, material) { @catalog.oxide(content.oxide) == oxide }
  }
}

// The oxides that the materials supply, in the catalog's order.
pub spec fn Chemistry.oxides(self) -> [Oxide] {
  @catalog.listed_oxides().filter(oxide => @supplies(oxide))
}

// Some oxides whose moles are added together.
pub type Group = fluxes | only(Oxide) | named(List<Text>)

pub spec fn Chemistry.is_in(self, group: Group, oxide: Oxide) -> Bool {
  match group {
    :fluxes => oxide.is_flux
    :only(one) => oxide == one
    :named(names) => any name in names { @catalog.oxide(name) == oxide }
  }
}

// The moles of a group's oxides: weight times percent over molecular weight, for each of them in
// each material. They're all multiplied by `scale`, which cancels out of a proportion.
pub spec fn Chemistry.moles(self, group: Group, weights: [Weight]) -> Int {
  require weights.size == @materials.size

  range_list(0, weights.size).sum(i => @moles_per_unit(group, @materials[i]) * weights[i].units)
}

pub spec fn Chemistry.moles_per_unit(self, group: Group, material: Text) -> Int {
  claim result >= 0

  contents_of(@catalog, material).sum(content => @moles_from(group, content))
}

pub spec fn Chemistry.moles_from(self, group: Group, content: Content) -> Int {
  opaque

  claim result >= 0

  if @catalog.oxide(content.oxide) is some(oxide) and @is_in(group, oxide) {
    @scale() * content.percent.units / oxide.molecular_weight.units
  } else {
    0
  }
}

// Claims have no fractions, so this keeps the moles whole.
pub spec fn Chemistry.scale(self) -> Int { product_of_weights(@oxides()) }

pub spec fn product_of_weights(oxides: [Oxide]) -> Int {
  claim result > 0

  last = oxides.last() else return 1
  product_of_weights(oxides[..oxides.size - 1]) * last.molecular_weight.units
}

// Not even a trace of an oxide is lost. So a recipe has some flux if any material that weighs
// something supplies one.
pub proof fn every_trace_counts(
  chemistry: Chemistry,
  group: Group,
  weights: [Weight],
  at: Int,
  content: Content,
  oxide: Oxide,
) {
  require weights.size == chemistry.materials.size, 0 <= at < weights.size, weights[at] > 0
  require contents_of(chemistry.catalog, chemistry.materials[at]).has(content)
  require chemistry.catalog.oxide(content.oxide) == oxide, chemistry.is_in(group, oxide)
  claim chemistry.moles(group, weights) > 0

  spec names = chemistry.materials
  moles_are_exact(chemistry, group, names[at], content, oxide)
  prove chemistry.moles_per_unit(group, names[at]) * weights[at].units > 0
}

// The division in `moles_from` drops nothing.
pub proof fn moles_are_exact(
  chemistry: Chemistry,
  group: Group,
  material: Text,
  content: Content,
  oxide: Oxide,
) {
  require chemistry.materials.has(material), contents_of(chemistry.catalog, material).has(content)
  require chemistry.catalog.oxide(content.oxide) == oxide, chemistry.is_in(group, oxide)
  claim chemistry.moles_from(group, content) * oxide.molecular_weight.units
    == chemistry.scale() * content.percent.units

  prove chemistry.supplies(oxide)
  prove chemistry.oxides().has(oxide)

  spec others = product_without(chemistry.oxides(), oxide)
  division_is_unique(
    chemistry.scale() * content.percent.units,
    oxide.molecular_weight.units,
    others * content.percent.units,
    0,
  )
}

spec fn product_without(oxides: [Oxide], oxide: Oxide) -> Int {
  require oxides.has(oxide)
  claim result * oxide.molecular_weight.units == product_of_weights(oxides)

  last = oxides[oxides.size - 1]
  rest = oxides[..oxides.size - 1]
  if last == oxide { return product_of_weights(rest) }
  product_without(rest, oxide) * last.molecular_weight.units
}
