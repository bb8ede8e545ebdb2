import ./catalog { Analysis, Content, Percent }
import ./samples { cone_10, leach, recipe_of, sample_catalog }

fn assess_tile(materials: [Text], weights: [Weight]) -> Assessment {
  assess(sample_catalog(), recipe_of(materials, weights), cone_10, Batch { size: 100, step: 0.1 })
}

test "a recipe that passes needs no adjustments" {
  assessment = assess_tile(leach, [4, 3, 2, 1])
  expect assessment.verdict.passes() and assessment.adjustments.is_empty()
  expect assessment.closest == :found([40, 30, 20, 10])
}

test "a recipe with too little alumina can be mended in three ways" {
  assessment = assess_tile(leach, [4, 3, 2, 0])
  expect not assessment.verdict.passes()
  expect assessment.adjustments.map(change => "{change.direction} {leach[change.ingredient]}")
    == ["more Feldspar", "less Whiting", "more Kaolin"]
}

test "an unanalyzed material, or a recipe that weighs nothing, gets no verdict" {
  expect assess_tile(leach + ["Ash"], [4, 3, 2, 1, 0]) fails Problem(:no_analysis(["Ash"]))
  expect assess_tile(leach, [0, 0, 0, 0]) fails Problem(:no_flux)
  expect assess_tile([], []) fails Problem(:no_flux)
}

test "any weights get suggestions that add up, and that pass as recipes" (weights: [Weight; 4]) {
  assessment = assess_tile(leach, weights) catch :no_flux {
    expect weights[0] == 0 and weights[2] == 0
    return
  }

  :found(nearest) = assessment.closest else panic("these materials can always be made to pass")
  for suggested in assessment.adjustments.map(change => change.weights) + [nearest] {
    expect suggested.sum() == 100 and assess_tile(leach, suggested).verdict.passes()
  }
}

test "scaling a recipe changes nothing that's found" (parts: [u16; 4], factor: u32) {
  small = assess_tile(leach, parts.map(part => Weight.units(Int(part) + 1)))
  large = assess_tile(leach, parts.map(part => Weight.units((Int(part) + 1) * (Int(factor) + 1))))
  expect small.verdict.findings.map(found => found.standing)
    == large.verdict.findings.map(found => found.standing)
  expect small.closest == large.closest
}

fn why_refused(catalog: Catalog, ingredients: [Ingredient], limits: [Limit]) -> Text? {
  recipe = Recipe { name: "Test", ingredients }
  _ = assess(catalog, recipe, limits, Batch { size: 1, step: 1 }) catch problem {
    return "{problem}"
  }

  none
}

// Each analysis lists its lime twice, as a library caller may.
table Ash | lime: Percent | loi: Percent | refused_total: Str? {
  trace   | 0.25          | 0            | "0.5"
  short   | 47            | 0.999999     | "94.999999"
  lowest  | 47.5          | 0            | none
  highest | 2.5           | 100          | none
  over    | 52.5          | 0.000001     | "105.000001"
  triple  | 100           | 100          | "300"
}

fn catalog_with_ashes() -> Catalog {
  var catalog = sample_catalog()
  for ash in Ash.all {
    lime = Content { oxide: "CaO", percent: ash.lime }
    catalog.add_material(ash.name, Analysis { contents: [lime, lime], loss_on_ignition: ash.loi })
  }

  catalog
}

const must_add_up: Str = "an analysis must add up to between 95% and 105% with its LOI"

data Scoop { ash: Ash, in_capitals: Bool, weight: Weight }
type Scoops = List<Scoop> where it.size <= 8

test "each material whose total is off is named once, in the recipe's order" (scoops: Scoops) {
  var ingredients: List<Ingredient> = [Ingredient { material: "Whiting", weight: 1 }]
  var named = List<Text>()
  for at, scoop in scoops {
    material: Text = if scoop.in_capitals { scoop.ash.name.upper_ascii() } else { scoop.ash.name }
    ingredients.push(Ingredient { material, weight: scoop.weight })
    if scoop.ash.refused_total is some(total)
        and scoops[..at].all(other => other.ash != scoop.ash) {
      named.push("{material} has {total}%")
    }
  }

  expected: Text? = if named.is_empty() { none } else { "{must_add_up}: {named.join(", ")}" }
  expect why_refused(catalog_with_ashes(), ingredients, cone_10) == expected
}

// These recipes also lack a molecular weight, any limits and any flux.
test "only a missing analysis comes before a total that's off" {
  ingredients = ["Zircon", "trace", "Mud"].map(material => Ingredient { material, weight: 0 })
  expect why_refused(catalog_with_ashes(), ingredients, []) == "there is no analysis of Mud"
  expect why_refused(catalog_with_ashes(), ingredients[..2], []) == "{must_add_up}: trace has 0.5%"
}
