import ./samples { leach, sample_catalog }

fn blend_of(materials: [Text]) -> Blend { Blend(sample_catalog(), materials) }

// The old glaze is CaO 1 and SiO2 2.
fn difference_from_lime(materials: [Text], weights: [Weight]) -> Text {
  lime = blend_of(["Whiting", "Silica"])
  Target(sample_catalog(), lime, [100, 120.16], blend_of(materials)).difference(weights).to_fixed(6)
}

test "a gap counts the same in either direction, and at any scale" {
  expect difference_from_lime(["Silica", "Whiting"], [12.016, 10]) == "0.000000"
  expect difference_from_lime(["Silica", "Whiting"], [each(9.012, 15.02), 10]) == "0.500000"
}

test "an oxide counts in full if only one glaze has it" {
  expect difference_from_lime(["Whiting"], [1]) == "2.000000"

  // This has Al2O3 0.395 and SiO2 0.789138.
  expect difference_from_lime(["Whiting", "Kaolin"], [100, 101.96]) == "1.605862"
}

type Grams = Weight where 1 <= it <= 100

fn as_float(proportion: Proportion) -> F64 {
  proportion.moles.divide_to_float(proportion.flux_moles) else panic("the proportion is small")
}

test "the difference adds up the gaps between two formulas" (a: [Grams; 4], b: [Grams; 4]) {
  (given, weights) = (a.map(grams => Weight(grams)), b.map(grams => Weight(grams)))
  blend = blend_of(leach)
  (before, after) = (blend.formula(given), blend.formula(weights))
  gaps =
    List.filled_by(before.size, i => as_float(before[i].proportion) - as_float(after[i].proportion))
  found = Target(sample_catalog(), blend, given, blend).difference(weights)
  expect (as_float(found) - gaps.sum(gap => gap.abs())).abs() < 1e-9
}
