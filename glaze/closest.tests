import ./constraints { Region }
import ./limits { Limit }
import ./samples { cone_10, judge_for, leach }

const tile = Batch { size: 100, step: 0.1 }

test "a recipe that passes is just scaled" {
  expect closest(judge_for(leach, cone_10), [4, 3, 2, 1], tile) == :found([40, 30, 20, 10])
}

test "a recipe that plain rounding would spoil is rounded the other way" {
  judge = judge_for(["Whiting", "Silica"], [Limit { oxides: ["SiO2"], min: 2, max: 3 }])
  expect judge.passes([100, 120.16]) and not judge.passes([5, 5])
  expect closest(judge, [100, 120.16], Batch { size: 10, step: 1 }) == :found([4, 6])
}

test "each reason for finding no batch is told apart" {
  magnesia = judge_for(leach, [Limit { oxides: ["MgO"], min: 0.1 }])
  expect closest(magnesia, [4, 3, 2, 1], tile) == :no_mixture

  judge = judge_for(leach, cone_10)
  expect closest(judge, [4, 3, 2, 1], Batch { size: each(1, 2), step: 1 }) == :too_coarse

  pinpoint = judge_for(leach, [Limit { oxides: ["SiO2"], min: 3, max: 3 }])
  expect closest(pinpoint, [1, 1, 7, 1], tile, max_tries: 1) == :gave_up
}

test "two sources of silica don't use up the tries" {
  judge = judge_for(
    ["Feldspar", "Silica", "Kaolin", "Silica", "Whiting"],
    [
      Limit { oxides: ["K2O", "Na2O"], min: 0.22325, max: 0.24675 },
      Limit { oxides: ["Al2O3"], min: 0.3705, max: 0.4095 },
      Limit { oxides: ["SiO2"], min: 3.69645, max: 4.08555 },
    ],
  )
  weights = [3, 7, 8, 23, each(1..30)].map(grams)
  expect closest(judge, weights, Batch { size: 100, step: 0.01 }, max_tries: 50) is :found(_)
}

test "the search copes with the largest batch, and with two materials that are alike" {
  judge = judge_for(leach + ["Silica", "Whiting"], cone_10)
  batch = Batch { size: each(100, 9_223_372_036_854.775807), step: 0.000001 }
  expect closest(judge, [0, 0, 7, 0, 0, 7], batch) is :found(_)
}

type Parts = Int where 0 <= it <= 9
type Tenths = Int where 0 <= it <= 50

fn grams(count: Int) -> Weight { Weight.units(count * 1_000_000) }

fn distance(a: [Weight], b: [Weight]) -> Int {
  List.filled_by(a.size, i => (a[i].units - b[i].units).abs()).sum()
}

// The model tries every way to share the batch among four materials.
test "no batch that passes is closer" (parts: [Parts; 4], silica: Tenths, width: Parts) {
  size = parts.sum()
  if size == 0 { return }
  glass = Limit {
    oxides: ["SiO2"],
    min: Weight.units(silica * 100_000),
    max: Weight.units((silica + width) * 100_000),
  }

  judge = judge_for(leach, cone_10[..3] + [glass])
  var passing = List<List<Weight>>()
  for a in 0..=size {
    for b in 0..=size - a {
      for c in 0..=size - a - b {
        candidate = [a, b, c, size - a - b - c].map(grams)
        if judge.passes(candidate) { passing.push(candidate) }
      }
    }
  }

  recipe = parts.map(count => grams(count))
  match closest(judge, recipe, Batch { size: grams(size), step: 1 }) {
    :found(weights) => {
      expect passing.has(weights)
      expect passing.all(other => distance(weights, recipe) <= distance(other, recipe))
    }
    :no_mixture | :too_coarse => expect passing.is_empty()
    :gave_up => panic("a batch this small can be searched in full")
  }
}

const with_gum: List<Text> = ["Gum", "Feldspar", "Silica", "Whiting", "Kaolin"]

// With `bans_potash`, all the feldspar has to go, and there are many ways to hand out its weight.
data Demands { bans_potash: Bool, alumina: Parts, silica: Tenths }

fn Demands.limits(self) -> List<Limit> {
  [
    Limit { oxides: ["K2O"], max: if @bans_potash { 0 } else { 0.2 } },
    Limit { oxides: ["Al2O3"], min: Weight.units(@alumina * 50_000) },
    Limit {
      oxides: ["SiO2"],
      min: Weight.units(@silica * 50_000),
      max: Weight.units((@silica + 20) * 50_000),
    },
  ]
}

// Every batch of whole grams that moves up to `most` of them between the five ingredients.
fn batches_near(parts: [Int], most: Int) -> List<List<Int>> {
  var batches: List<List<Int>> = [[]]
  for at, part in parts {
    batches = batches.flat_map(head => {
      changes = List.filled_by(at, i => head[i] - parts[i])
      (gained, lost) =
        (changes.sum(change => max(change, 0)), changes.sum(change => max(-change, 0)))
      fewest = max(part - (most - lost), 0)
      List.filled_by(part + most - gained - fewest + 1, extra => head + [fewest + extra])
    })
  }

  batches.filter(batch => batch.sum() == parts.sum())
}

fn steps_gained(batch: [Int], parts: [Int]) -> List<Int> {
  List.filled_by(parts.size, at => batch[at] - parts[at])
}

fn total_gain(batch: [Int], parts: [Int]) -> Int {
  steps_gained(batch, parts).sum(gain => max(gain, 0))
}

fn uses_an_offer(batch: [Int], parts: [Int]) -> Bool {
  any at in 0..parts.size { parts[at] == 0 and batch[at] > 0 }
}

// The closest batch in whole steps, when each part is `count` of them.
fn closest_steps(judge: Judge, parts: [Int], count: Int) -> List<Int>? {
  if parts.sum() == 0 { return none }
  batch = Batch { size: grams(parts.sum() * count), step: 1 }
  :found(weights) = closest(judge, parts.map(grams), batch) else return none
  weights.map(weight => weight.units / 1_000_000)
}

test "no batch moves less weight, or as little without what's only offered" (
  drawn: [Parts; 5],
  demands: Demands,
) {
  parts = drawn.map(part => Int(part))
  judge = judge_for(with_gum, demands.limits())
  found = closest_steps(judge, parts, 1) else return
  (moved, is_used) = (total_gain(found, parts), uses_an_offer(found, parts))
  for other in batches_near(parts, moved) {
    expect (moved, is_used) <= (total_gain(other, parts), uses_an_offer(other, parts))
      or not judge.passes(other.map(grams))
  }
}

test "no step goes to one that has its share, if one that's short could take it" (
  drawn: [Parts; 5],
  demands: Demands,
) {
  count = each(1, 10, 1000)
  judge = judge_for(with_gum, demands.limits())
  found = closest_steps(judge, drawn.map(part => Int(part)), count) else return
  parts = drawn.map(part => part * count)
  gains = steps_gained(found, parts)
  takers = List.filled_by(5, at => at).filter(at => parts[at] > 0 and gains[at] >= 0)
  (moved, weight) = (takers.sum(at => gains[at]), takers.sum(at => parts[at]))
  for over in takers.filter(at => (gains[at] - 1) * weight >= moved * parts[at]) {
    for short in takers.filter(at => (gains[at] + 1) * weight <= moved * parts[at]) {
      var other = copy found
      other[over] -= 1
      other[short] += 1
      expect not judge.passes(other.map(grams))
    }
  }
}

// Between two limits that nearly meet, the last few steps may fit nowhere else.
test "gum is at most a step over its share, unless the tile would have to move further" (
  drawn: [Parts; 5],
  demands: Demands,
) {
  count = each(100, 10_000)
  judge = judge_for(with_gum, demands.limits())
  found = closest_steps(judge, drawn.map(part => Int(part)), count) else return
  parts = drawn.map(part => part * count)
  moved = total_gain(found, parts)
  takers_weight = List.filled_by(5, at => if found[at] >= parts[at] { parts[at] } else { 0 }).sum()
  var fair = Region.up_to(parts.sum(), 5)
  fair.most[0] = parts[0] + moved * parts[0] / max(takers_weight, 1) + 1
  rival = search.nearest_within(fair, constraints_of(judge), parts, 2_000)
  expect fair.contains(found) or not (rival is :found(other) and total_gain(other, parts) <= moved)
}

test "two materials that are alike share what a limit needs, and a small one isn't robbed" {
  judge = judge_for(["Silica", "Gum", "Silica", "Whiting"], [Limit { oxides: ["SiO2"], min: 2 }])
  expect closest(judge, [10, 1, 30, 59], tile) == :found([13.5, 1.1, 40.5, 44.9])
  high = judge_for(["Silica", "Gum", "Silica", "Whiting"], [Limit { oxides: ["SiO2"], max: 3 }])
  expect closest(high, [2, 1, 77, 20], tile) == :found([2, 1.1, 61.6, 35.3])
}

test "the order of the rows makes no difference" (drawn: [Parts; 5], demands: Demands) {
  recipe = drawn.map(part => grams(part))
  if recipe.sum() == 0 { return }
  batch = Batch { size: recipe.sum(), step: each(1, 0.1) }
  :found(weights) = closest(judge_for(with_gum, demands.limits()), recipe, batch) else return
  reversed = judge_for(with_gum.reversed(), demands.limits())
  expect closest(reversed, recipe.reversed(), batch) == :found(weights.reversed())
}

test "where the limits don't mind, a banned material's weight is shared in proportion" {
  judge = judge_for(with_gum + ["Gum"], [Limit { oxides: ["K2O"], max: 0 }])
  batch = Batch { size: each(100, 9_000_000_000_000), step: each(0.25, 0.000001) }
  expected: List<Weight> = [1.25, 0, 50, 36.25, 12.5, 0]
  expect closest(judge, [1, 20, 40, 29, 10, 0], batch)
    == :found(expected.map(weight => Weight.units(weight.units * (batch.size.units / 100_000_000))))
}

// Generated inputs found each of these.
test "gum isn't used as padding, nor brought in for nothing" {
  (parts, demands, most) = each(
    ([1, 2, 1, 0, 0], Demands { bans_potash: true, alumina: 0, silica: 14 }, 200),
    ([0, 2, 2, 2, 2], Demands { bans_potash: true, alumina: 0, silica: 49 }, 0),
    ([2, 4, 5, 3, 1], Demands { bans_potash: true, alumina: 2, silica: 17 }, 273),
    ([0, 100, 600, 0, 0], Demands { bans_potash: false, alumina: 3, silica: 0 }, 0),
  )
  expect closest_steps(judge_for(with_gum, demands.limits()), parts, 100) is some([gum, ..])
    and gum <= most
}

test "a step isn't taken from gum that has no more than its share, to the nearest step" {
  demands = Demands { bans_potash: false, alumina: 7, silica: 13 }
  expect closest_steps(judge_for(with_gum, demands.limits()), [3, 3, 3, 3, 3], 1) == [4, 4, 0, 4, 3]
}
