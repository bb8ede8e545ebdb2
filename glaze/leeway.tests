import ./limits { Limit }
import ./samples { cone_10, judge_for, leach }

expect heaviest.units == Int.max_value()

test "a range ends exactly at the limits" {
  judge = judge_for(["Whiting", "Silica"], [Limit { oxides: ["SiO2"], min: 2, max: 3 }])
  expect permissible_range(judge, [100, 150], 1) == Range { least: 120.16, most: 180.24 }
  expect permissible_range(judge, [100, 60.08], 0) == Range { least: 33.333334, most: 50 }
}

test "the only flux can't be left out, and may have no upper end" {
  judge = judge_for(["Whiting", "Silica"], [Limit { oxides: ["CaO"], max: 1 }])
  expect permissible_range(judge, [1, 1], 0) == Range { least: 0.000001, most: heaviest }
  expect permissible_range(judge, [1, 1], 1) == Range { least: 0, most: heaviest }
}

test "an ingredient that can't mend the glaze has no range" {
  expect permissible_range(judge_for(leach, cone_10), [40, 30, 20, 0], 1) is none
}

test "an end may lie beyond the heaviest weight" {
  at_most = judge_for(["Whiting", "Silica"], [Limit { oxides: ["SiO2"], max: 5 }])
  expect permissible_range(at_most, [heaviest, 1], 1) == Range { least: 0, most: heaviest }
  at_least = judge_for(["Whiting", "Silica"], [Limit { oxides: ["SiO2"], min: 5 }])
  expect permissible_range(at_least, [heaviest, 1], 1) is none
}

test "both ends pass, and a millionth beyond them doesn't" {
  judge = judge_for(leach, cone_10)
  ingredient = each(0..4)
  var weights: List<Weight> = [40, 30, 20, 10]
  range = permissible_range(judge, weights, ingredient) else panic("the recipe passes")
  (least, most) = (range.least.units, range.most.units)
  for units in [least - 1, least, most, most + 1] {
    weights[ingredient] = Weight.units(units)
    expect judge.passes(weights) == (least <= units <= most)
  }
}
