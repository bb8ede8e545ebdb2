// What the potter knows about her oxides and raw materials.
pub module

import ./names { name_key }

// Every number that the potter supplies is exact, with up to six decimal places.
pub type Number = Decimal(6)
pub type Percent = Number where 0 <= it <= 100
pub type MolecularWeight = Number where it > 0
pub type Weight = Number where it >= 0

pub data Oxide { name: Text, molecular_weight: MolecularWeight, is_flux: Bool }

internal fn Oxide.is_called(self, name: Str) -> Bool {
  claim every catalog: Catalog {
    if catalog.oxide(@name) == self { result == (catalog.oxide(name) == self) }
  }

  name_key(name) == name_key(@name)
}

// An oxide's share of a raw material's weight.
pub data Content { oxide: Text, percent: Percent }

pub data Analysis { contents: List<Content>, loss_on_ignition: Percent = 0 }

// An analysis that names no oxide is only a placeholder, unless the material burns away entirely,
// as a gum does. Taking a placeholder at its word would leave a real mineral out of the formula.
pub fn Analysis.is_blank(self) -> Bool {
  @contents.all(content => content.percent == 0) and @loss_on_ignition < 100
}

// What the oxides and the LOI add up to, in millionths of a percent.
pub fn Analysis.total_millionths(self) -> i128 {
  claim result == (@contents.sum(content => content.percent) + @loss_on_ignition).units

  @contents.sum(content => i128(content.percent.units)) + @loss_on_ignition.units
}

// A total that's far from 100% means that something was left out or mistyped.
pub fn Analysis.is_complete(self) -> Bool { 95_000_000 <= @total_millionths() <= 105_000_000 }

pub data Duplicate { name: Text }

pub type Catalog { oxides: Map<Text, Oxide>, analyses: Map<Text, Analysis> }
  claim every key, oxide in @oxides { key == name_key(oxide.name) }

pub fn Catalog.new() -> Catalog {
  claim every name: Text { result.oxide(name) is none and result.analysis(name) is none }

  Catalog { oxides: Map(), analyses: Map() }
}

pub fn Catalog.add_oxide(edit self, take oxide: Oxide) fails Duplicate {
  claim fails == ((old self).oxide(oxide.name) is not none)
  claim if succeeds { @oxide(oxide.name) == oxide } else { identical(self, old self) }
  claim every other: Text {
    name_key(other) == name_key(oxide.name) or @oxide(other) == (old self).oxide(other)
  }

  claim identical(@analyses, old @analyses)

  key = name_key(oxide.name)
  if @oxides.has(key) { fail Duplicate { name: oxide.name } }
  @oxides[key] = oxide
}

// Refuses a second analysis of a material, since the old one might then be used for the new.
pub fn Catalog.add_material(edit self, name: Str, take analysis: Analysis) fails Duplicate {
  claim fails == (old @analyses).has(name_key(name))
  claim if fails { identical(self, old self) }
  claim if succeeds {
    @analysis(name) == if analysis.is_blank() { none } else { analysis }
  }

  // No real analysis is taken for a placeholder.
  claim if succeeds
      and (analysis.loss_on_ignition == 100
        or analysis.contents.any(content => content.percent > 0)) {
    @analysis(name) == analysis
  }

  claim every other: Text {
    name_key(other) == name_key(name) or @analysis(other) == (old self).analysis(other)
  }

  claim identical(@oxides, old @oxides)

  key = name_key(name)
  if @analyses.has(key) { fail Duplicate { name } }
  @analyses[key] = analysis
}

pub fn Catalog.oxide(self, name: Str) -> Oxide? {
  claim if result is some(found) {
    @listed_oxides().has(found) and @oxides.get(name_key(found.name)) == found
  }

  @oxides.get(name_key(name))
}

// The oxides in the order in which they were added.
pub spec fn Catalog.listed_oxides(self) -> [Oxide] {
  @oxides.entry_list().map(entry => entry.value)
}

pub fn Catalog.all_oxides(self) -> List<Oxide> {
  claim result == @listed_oxides()

  @oxides.values()
}

// Returns none if the material isn't listed, or if its analysis is blank.
pub fn Catalog.analysis(self, material: Str) -> Analysis? {
  claim (result is none)
    == (not (@analyses.get(name_key(material)) is some(listed) and not listed.is_blank()))

  // No mineral is taken to leave nothing in the glaze.
  claim if result is some(found) {
    found.loss_on_ignition == 100 or found.contents.any(content => content.percent > 0)
  }

  analysis = try @analyses.get(name_key(material))
  if analysis.is_blank() { none } else { analysis }
}
