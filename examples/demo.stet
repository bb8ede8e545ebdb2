// Uses the library without any files.
import glaze { Ingredient, Recipe, assess }
import glaze/batch { Batch }
import glaze/catalog { Analysis, Catalog, Content, Oxide }
import glaze/limits { Limit }

fn main() {
  var shelf = Catalog()
  shelf.add_oxide(Oxide { name: "CaO", molecular_weight: 56.08, is_flux: true })
  shelf.add_oxide(Oxide { name: "SiO2", molecular_weight: 60.08, is_flux: false })
  shelf.add_material("Whiting", Analysis {
    contents: [Content { oxide: "CaO", percent: 56.08 }],
    loss_on_ignition: 43.92,
  })

  shelf.add_material("Silica", Analysis { contents: [Content { oxide: "SiO2", percent: 100 }] })

  recipe = Recipe {
    name: "Lime",
    ingredients: [
      Ingredient { material: "Whiting", weight: 50 },
      Ingredient { material: "Silica", weight: 50 },
    ],
  }

  trusted = [Limit { oxides: ["SiO2"], min: 2, max: 3 }]
  assessment = assess(shelf, recipe, trusted, Batch { size: 100, step: 0.1 })

  for finding in assessment.verdict.findings {
    Console.print(
      "{finding.limit.name()} is {finding.standing}, at {finding.proportion.to_fixed(3)}"
    )
  }

  if assessment.nearest_suggestion(recipe) is some(weights) { Console.print("Try {weights}") }
}
