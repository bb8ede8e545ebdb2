import ./samples { leach, sample_catalog }

fn formula_of(materials: [Text], weights: [Weight]) -> Text {
  terms = Blend(sample_catalog(), materials).formula(weights)
  terms.map(term => "{term.oxide.name} {term.proportion.to_fixed(6)}").join(", ")
}

// These figures were worked out separately, in exact fractions.
test "the formula of Leach's 4-3-2-1" {
  expect formula_of(leach, [40, 30, 20, 10])
    == "K2O 0.160866, Na2O 0.073348, CaO 0.765786, Al2O3 0.399424, SiO2 3.912619"
}

test "a mole of whiting and two of silica" {
  expect formula_of(["Whiting", "Silica"], [100, 120.16]) == "CaO 1.000000, SiO2 2.000000"
}

test "the largest and smallest weights don't overflow" {
  expect formula_of(["Whiting", "Silica"], [0.000001, 6_008_000_000_000])
    == "CaO 1.000000, SiO2 10000000000000000000.000000"
}

test "every material without an analysis is named, even one that weighs nothing" {
  expect formula_of(["Ash", "Whiting", "Mud"], [1, 1, 0]) fails Problem(:no_analysis([
    "Ash", "Mud",
  ]))
}

test "an oxide that a material supplies needs a molecular weight" {
  expect formula_of(["Whiting", "Zircon"], [1, 1]) fails Problem(:no_molecular_weight("ZrO2"))
}

test "there's no formula without a flux" {
  expect formula_of(leach, [0, 30, 0, 10]) fails Problem(:no_flux)
  expect formula_of([], []) fails Problem(:no_flux)
}
