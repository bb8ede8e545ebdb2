// Materials that the library's tests share.
import ./catalog { Analysis, Catalog, Content, MolecularWeight, Oxide, Percent, Weight }
import ./formula { Blend }
import ./glaze { Ingredient, Recipe }
import ./limits { Judge, Limit }

const oxides: List<(Text, MolecularWeight, Bool)> = [
  ("K2O", 94.2, true),
  ("Na2O", 61.98, true),
  ("CaO", 56.08, true),
  ("MgO", 40.3, true),
  ("Al2O3", 101.96, false),
  ("SiO2", 60.08, false),
]

// Each has a name, its oxides and its LOI.
const materials: List<(Text, List<(Text, Percent)>, Percent)> = [
  ("Feldspar", [("K2O", 10), ("Na2O", 3), ("CaO", 0.3), ("Al2O3", 17), ("SiO2", 68.5)], 0),
  ("Silica", [("SiO2", 100), ("ZrO2", 0)], 0),
  ("Whiting", [("CaO", 56.08)], 43.92),
  ("Kaolin", [("Al2O3", 39.5), ("SiO2", 46.5)], 14),
  ("Zircon", [("ZrO2", 67), ("SiO2", 33)], 0),
  ("Gum", [], 100),
]

pub const leach: List<Text> = ["Feldspar", "Silica", "Whiting", "Kaolin"]

pub fn sample_catalog() -> Catalog {
  var sample = Catalog()
  for (name, molecular_weight, is_flux) in oxides {
    sample.add_oxide(Oxide { name, molecular_weight, is_flux })
  }

  for (name, percents, loss_on_ignition) in materials {
    contents = percents.map(((oxide, percent)) => Content { oxide, percent })
    sample.add_material(name, Analysis { contents, loss_on_ignition })
  }

  sample
}

pub const cone_10: List<Limit> = [
  Limit { oxides: ["K2O", "Na2O"], min: 0.1, max: 0.3 },
  Limit { oxides: ["CaO"], max: 0.8 },
  Limit { oxides: ["Al2O3"], min: 0.3, max: 0.55 },
  Limit { oxides: ["SiO2"], min: 3, max: 5 },
]

pub fn judge_for(names: [Text], chosen: [Limit]) -> Judge {
  Judge(sample_catalog(), Blend(sample_catalog(), names), chosen)
}

pub fn recipe_of(names: [Text], weights: [Weight], name: Str = "Test") -> Recipe {
  ingredients =
    List.filled_by(names.size, i => Ingredient { material: names[i], weight: weights[i] })
  Recipe { name, ingredients }
}
