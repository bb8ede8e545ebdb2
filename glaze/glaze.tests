import ./samples { cone_10, leach, sample_catalog }

fn assess_tile(materials: [Text], weights: [Weight]) -> Assessment {
  ingredients =
    List.filled_by(weights.size, i => Ingredient { material: materials[i], weight: weights[i] })
  assess(sample_catalog(), Recipe { name: "Test", ingredients }, cone_10, Batch {
    size: 100,
    step: 0.1,
  })
}

test "a recipe that passes needs no adjustments" {
  assessment = assess_tile(leach, [4, 3, 2, 1])
  expect assessment.verdict.passes() and assessment.adjustments.is_empty()
  expect assessment.closest == :found([40, 30, 20, 10])
}

test "a recipe with too little alumina can be mended in three ways" {
  assessment = assess_tile(leach, [4, 3, 2, 0])
  expect not assessment.verdict.passes()
  expect assessment.adjustments.map(change => "{change.direction} {leach[change.ingredient]}")
    == ["more Feldspar", "less Whiting", "more Kaolin"]
}

test "an unanalyzed material, or a recipe that weighs nothing, gets no verdict" {
  expect assess_tile(leach + ["Ash"], [4, 3, 2, 1, 0]) fails Problem(:no_analysis(["Ash"]))
  expect assess_tile(leach, [0, 0, 0, 0]) fails Problem(:no_flux)
  expect assess_tile([], []) fails Problem(:no_flux)
}

test "any weights get suggestions that add up, and that pass as recipes" (weights: [Weight; 4]) {
  assessment = assess_tile(leach, weights) catch :no_flux {
    expect weights[0] == 0 and weights[2] == 0
    return
  }

  :found(nearest) = assessment.closest else panic("these materials can always be made to pass")
  for suggested in assessment.adjustments.map(change => change.weights) + [nearest] {
    expect suggested.sum() == 100 and assess_tile(leach, suggested).verdict.passes()
  }
}

test "scaling a recipe changes nothing that's found" (parts: [u16; 4], factor: u32) {
  small = assess_tile(leach, parts.map(part => Weight.units(Int(part) + 1)))
  large = assess_tile(leach, parts.map(part => Weight.units((Int(part) + 1) * (Int(factor) + 1))))
  expect small.verdict.findings.map(found => found.standing)
    == large.verdict.findings.map(found => found.standing)
  expect small.closest == large.closest
}
