import ./limits { Limit }
import ./samples { cone_10, judge_for, leach }

const tile = Batch { size: 100, step: 0.1 }

expect is_whole_steps(100, 0.5)
expect not is_whole_steps(100, each(0, 3, 200))
expect not is_whole_steps(0, 1)

// The limits allow from 54.579% to 64.316% of silica.
test "an adjustment is rounded into the limits" {
  judge = judge_for(["Whiting", "Silica"], [Limit { oxides: ["SiO2"], min: 2, max: 3 }])
  expect adjust_one(judge, [1, 1], each(0, 1), tile) == [45.4, 54.6]
  expect adjust_one(judge, [1, 9], each(0, 1), tile) == [35.7, 64.3]
  expect adjust_one(judge, [1, 9], 1, Batch { size: 100, step: 5 }) == [40, 60]
  expect adjust_one(judge, [1, 9], 1, Batch { size: 100, step: 25 }) is none
  expect adjust_one(judge, [1, 0], 1, tile) == [45.4, 54.6]
  expect adjust_one(judge, [1, 0], 0, tile) is none
}

test "the other ingredients keep their proportions" {
  expect adjust_one(judge_for(leach, cone_10), [40, 30, 20, 0], 3, tile) == [42.9, 32.2, 21.4, 3.5]
}

test "the largest batch in the smallest steps" {
  batch = Batch { size: 9_223_372_036_854.775807, step: 0.000001 }
  weights: List<Weight> = [8_000_000_000_000, 6_000_000_000_000, 4_000_000_000_000, 0]
  adjusted = adjust_one(judge_for(leach, cone_10), weights, 3, batch) else panic("kaolin mends it")
  expect adjusted.sum() == batch.size
}

test "a recipe that passes is just scaled" {
  expect closest(judge_for(leach, cone_10), [4, 3, 2, 1], tile) == :found([40, 30, 20, 10])
}

test "a recipe that plain rounding would spoil is rounded the other way" {
  judge = judge_for(["Whiting", "Silica"], [Limit { oxides: ["SiO2"], min: 2, max: 3 }])
  expect judge.passes([100, 120.16]) and not judge.passes([5, 5])
  expect closest(judge, [100, 120.16], Batch { size: 10, step: 1 }) == :found([4, 6])
}

test "each reason for finding no batch is told apart" {
  magnesia = judge_for(leach, [Limit { oxides: ["MgO"], min: 0.1 }])
  expect closest(magnesia, [4, 3, 2, 1], tile) == :no_mixture

  judge = judge_for(leach, cone_10)
  expect closest(judge, [4, 3, 2, 1], Batch { size: each(1, 2), step: 1 }) == :too_coarse

  pinpoint = judge_for(leach, [Limit { oxides: ["SiO2"], min: 3, max: 3 }])
  expect closest(pinpoint, [1, 1, 7, 1], tile, max_tries: 1) == :gave_up
}

test "two sources of silica don't use up the tries" {
  judge = judge_for(
    ["Feldspar", "Silica", "Kaolin", "Silica", "Whiting"],
    [
      Limit { oxides: ["K2O", "Na2O"], min: 0.22325, max: 0.24675 },
      Limit { oxides: ["Al2O3"], min: 0.3705, max: 0.4095 },
      Limit { oxides: ["SiO2"], min: 3.69645, max: 4.08555 },
    ],
  )
  weights = [3, 7, 8, 23, each(1..30)].map(grams)
  expect closest(judge, weights, Batch { size: 100, step: 0.01 }, max_tries: 50) is :found(_)
}

test "the search copes with the largest batch, and with two materials that are alike" {
  judge = judge_for(leach + ["Silica", "Whiting"], cone_10)
  batch = Batch { size: each(100, 9_223_372_036_854.775807), step: 0.000001 }
  expect closest(judge, [0, 0, 7, 0, 0, 7], batch) is :found(_)
}

type Parts = Int where 0 <= it <= 9
type Tenths = Int where 0 <= it <= 50

fn grams(count: Int) -> Weight { Weight.units(count * 1_000_000) }

fn distance(a: [Weight], b: [Weight]) -> Int {
  List.filled_by(a.size, i => (a[i].units - b[i].units).abs()).sum()
}

// The model tries every way to share the batch among four materials.
test "no batch that passes is closer" (parts: [Parts; 4], silica: Tenths, width: Parts) {
  size = parts.sum()
  if size == 0 { return }
  glass = Limit {
    oxides: ["SiO2"],
    min: Weight.units(silica * 100_000),
    max: Weight.units((silica + width) * 100_000),
  }

  judge = judge_for(leach, cone_10[..3] + [glass])
  var passing = List<List<Weight>>()
  for a in 0..=size {
    for b in 0..=size - a {
      for c in 0..=size - a - b {
        candidate = [a, b, c, size - a - b - c].map(grams)
        if judge.passes(candidate) { passing.push(candidate) }
      }
    }
  }

  recipe = parts.map(count => grams(count))
  match closest(judge, recipe, Batch { size: grams(size), step: 1 }) {
    :found(weights) => {
      expect passing.has(weights)
      expect passing.all(other => distance(weights, recipe) <= distance(other, recipe))
    }
    :no_mixture | :too_coarse => expect passing.is_empty()
    :gave_up => panic("a batch this small can be searched in full")
  }
}
