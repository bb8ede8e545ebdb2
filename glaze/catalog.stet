// What the potter knows about her oxides and raw materials. Names are matched whatever their case.
pub module

import unicode { name_key }

// Every number that the potter supplies is exact, with up to six decimal places.
pub type Number = Decimal(6)
pub type Percent = Number where 0 <= it <= 100
pub type MolecularWeight = Number where it > 0
pub type Weight = Number where it >= 0

pub data Oxide { name: Text, molecular_weight: MolecularWeight, is_flux: Bool }

// An oxide's share of a raw material's weight.
pub data Content { oxide: Text, percent: Percent }

pub data Analysis { contents: List<Content>, loss_on_ignition: Percent = 0 }

// An analysis that names no oxide is only a placeholder, unless the material burns away entirely,
// as a gum does. Taking a placeholder at its word would leave a real mineral out of the formula.
pub fn Analysis.is_blank(self) -> Bool {
  @contents.all(content => content.percent == 0) and @loss_on_ignition < 100
}

pub data Duplicate { name: Text }

pub type Catalog { oxides: Map<Text, Oxide>, analyses: Map<Text, Analysis> }

pub fn Catalog.new() -> Catalog { Catalog { oxides: Map(), analyses: Map() } }

pub fn Catalog.add_oxide(edit self, take oxide: Oxide) fails Duplicate {
  key = name_key(oxide.name)
  if @oxides.has(key) { fail Duplicate { name: oxide.name } }
  @oxides[key] = oxide
}

// Refuses a second analysis of a material, since the old one might then be used for the new.
pub fn Catalog.add_material(edit self, name: Str, take analysis: Analysis) fails Duplicate {
  key = name_key(name)
  if @analyses.has(key) { fail Duplicate { name } }
  @analyses[key] = analysis
}

pub fn Catalog.oxide(self, name: Str) -> Oxide? { @oxides.get(name_key(name)) }

// Returns the oxides in the order in which they were added.
pub fn Catalog.all_oxides(self) -> List<Oxide> { @oxides.values() }

// Returns none if the material isn't listed, or if its analysis is blank.
pub fn Catalog.analysis(self, material: Str) -> Analysis? {
  claim (result is none)
    == (not (@analyses.get(name_key(material)) is some(listed) and not listed.is_blank()))

  analysis = try @analyses.get(name_key(material))
  if analysis.is_blank() { none } else { analysis }
}
