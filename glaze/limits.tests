import ./catalog { Oxide }
import ./samples { cone_10, judge_for, leach, sample_catalog }

fn standings(materials: [Text], weights: [Weight], limits: [Limit]) -> List<Standing> {
  judge_for(materials, limits).verdict(weights).findings.map(finding => finding.standing)
}

expect Number.units(unity) == 1

test "each limit is found low, ok or high" {
  expect standings(leach, [40, 30, 20, 10], cone_10) == [:ok, :ok, :ok, :ok]
  expect standings(leach, [40, 30, 40, 10], cone_10) == [:ok, :high, :low, :low]
}

test "a glaze right on a limit passes, and a millionth more or less doesn't" {
  exactly_two = [Limit { oxides: ["SiO2"], min: 2, max: 2 }]
  expect standings(["Whiting", "Silica"], [100, 120.16], exactly_two) == [:ok]
  expect standings(["Whiting", "Silica"], [100, 120.159999], exactly_two) == [:low]
  expect standings(["Whiting", "Silica"], [100, 120.160001], exactly_two) == [:high]
}

test "an oxide that no material supplies counts as zero" {
  limits = [Limit { oxides: ["MgO"], min: 0.1 }, Limit { oxides: ["MgO"], max: 0 }]
  expect standings(leach, [40, 30, 20, 10], limits) == [:low, :ok]
}

test "a limit counts each of its oxides once, whatever their case" {
  limits = [Limit { oxides: ["sio2", "SIO2"], min: 2, max: 2 }]
  expect standings(["Whiting", "Silica"], [100, 120.16], limits) == [:ok]
}

test "a limit still counts its oxide if the blend came from an older catalog" {
  blend = Blend(sample_catalog(), ["Whiting", "Silica"])
  var revised = Catalog()
  revised.add_oxide(Oxide { name: "SiO2", molecular_weight: 60.0843, is_flux: false })
  expect not Judge(revised, blend, [Limit { oxides: ["SiO2"], max: 5 }]).passes([1, 99])
}

test "the fluxes add up to exactly one" (weights: [Weight; 4]) {
  judge = judge_for(leach, [Limit { oxides: ["K2O", "Na2O", "CaO"], min: 1, max: 1 }])
  expect judge.passes(weights) == (weights[0] > 0 or weights[2] > 0)
}

test "a misspelled oxide, no limits or no flux prevents a verdict" {
  expect judge_for(leach, [Limit { oxides: ["Si02"], max: 5 }]) fails Problem(
    :no_molecular_weight("Si02")
  )
  expect judge_for(leach, []) fails Problem(:no_limits)
  expect standings(leach, [0, 1, 0, 1], cone_10) fails Problem(:no_flux)
}

// A float may land a hair to either side of a limit that the glaze meets exactly.
fn plain_standing(value: F64, least: F64, most: F64) -> Standing {
  if value < least - 1e-13 { :low } else if value > most + 1e-13 { :high } else { :ok }
}

// The model is the calculation as a potter does it by hand, in floats.
test "matches a plain calculation" (feldspar: u8, silica: u8, whiting: u8, kaolin: u8) {
  (f, s, w, k) = (F64(feldspar), F64(silica), F64(whiting), F64(kaolin))
  alkalis = f * 10.0 / 94.2 + f * 3.0 / 61.98
  lime = (f * 0.3 + w * 56.08) / 56.08
  alumina = (f * 17.0 + k * 39.5) / 101.96
  glass = (f * 68.5 + s * 100.0 + k * 46.5) / 60.08
  flux = alkalis + lime
  weights: List<Weight> = [feldspar, silica, whiting, kaolin].map(parts => Weight.units(parts))
  if flux == 0.0 {
    expect standings(leach, weights, cone_10) fails Problem(:no_flux)
    return
  }

  expect standings(leach, weights, cone_10) == [
    plain_standing(alkalis / flux, 0.1, 0.3),
    plain_standing(lime / flux, 0.0, 0.8),
    plain_standing(alumina / flux, 0.3, 0.55),
    plain_standing(glass / flux, 3.0, 5.0),
  ]
}
