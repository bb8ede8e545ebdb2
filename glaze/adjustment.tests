import ./limits { Limit }
import ./samples { cone_10, judge_for, leach }

const tile = Batch { size: 100, step: 0.1 }

// The limits allow from 54.579% to 64.316% of silica.
test "an adjustment is rounded into the limits" {
  judge = judge_for(["Whiting", "Silica"], [Limit { oxides: ["SiO2"], min: 2, max: 3 }])
  expect adjust_one(judge, [1, 1], each(0, 1), tile) == [45.4, 54.6]
  expect adjust_one(judge, [1, 9], each(0, 1), tile) == [35.7, 64.3]
  expect adjust_one(judge, [1, 9], 1, Batch { size: 100, step: 5 }) == [40, 60]
  expect adjust_one(judge, [1, 9], 1, Batch { size: 100, step: 25 }) is none
  expect adjust_one(judge, [1, 0], 1, tile) == [45.4, 54.6]
  expect adjust_one(judge, [1, 0], 0, tile) is none
}

test "the other ingredients keep their proportions" {
  expect adjust_one(judge_for(leach, cone_10), [40, 30, 20, 0], 3, tile) == [42.9, 32.2, 21.4, 3.5]
}

test "the largest batch in the smallest steps" {
  batch = Batch { size: 9_223_372_036_854.775807, step: 0.000001 }
  weights: List<Weight> = [8_000_000_000_000, 6_000_000_000_000, 4_000_000_000_000, 0]
  adjusted = adjust_one(judge_for(leach, cone_10), weights, 3, batch) else panic("kaolin mends it")
  expect adjusted.sum() == batch.size
}
