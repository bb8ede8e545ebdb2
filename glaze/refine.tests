// Such small numbers make ties, identical materials and rates of 0 common.
type Small = Int where -4 <= it <= 4
type Count = Int where 0 <= it <= 6

data Material { limits: [Small; 2], gaps: [Small; 3], flux: Count, start: Count, kept: Count? }

fn amount(materials: [Material], constant: Int, rate: fn(Material) -> Int) -> Constraint {
  Constraint {
    rates: materials.map(item => Integer.from_int(rate(item))),
    constant: Integer.from_int(constant),
  }
}

// Floating point can't settle a lead of exactly 0.005, which this factor in every gap prevents.
const prime = 1_009

// A larger scale makes the differences smaller, so that more of them are within 0.005 of each
// other.
fn goal_of(materials: [Material], scale: Int) -> Goal {
  total = materials.sum(item => Int(item.start))
  Goal {
    limits: [amount(materials, -1, item => item.flux)]
      + List.filled_by(2, at => amount(materials, 0, item => item.limits[at])),
    bounds: Region {
      fewest: materials.map(item => Int(item.kept else 0)),
      most: materials.map(item => item.kept.map(count => Int(count)) else total),
    },
    difference: Ratio {
      terms: List.filled_by(3, at => amount(materials, 0, item => item.gaps[at] * prime)),
      denominator: amount(materials, 0, item => item.flux * scale),
    },
    start: materials.map(item => Int(item.start)),
  }
}

fn added_up(materials: [Material], steps: [Int], rate: fn(Material) -> Int) -> Int {
  List.filled_by(steps.size, at => rate(materials[at]) * steps[at]).sum()
}

// The model tries every way to share out the total, and gives each answer's gaps and flux.
fn every_answer(materials: [Material]) -> Map<List<Int>, (Int, Int)> {
  total = materials.sum(item => Int(item.start))
  var answers = Map<List<Int>, (Int, Int)>()
  for a in 0..=total {
    for b in 0..=total - a {
      for c in 0..=total - a - b {
        steps: List<Int> = [a, b, c, total - a - b - c]
        if any at in 0..4 { materials[at].kept is some(count) and count != steps[at] } { continue }
        if [0, 1].any(at => added_up(materials, steps, item => item.limits[at]) < 0) { continue }
        flux = added_up(materials, steps, item => item.flux)
        gaps = [0, 1, 2].sum(at => added_up(materials, steps, item => item.gaps[at]).abs())
        if flux > 0 { answers[steps] = (gaps, flux) }
      }
    }
  }

  answers
}

test "the search agrees with trying everything" (drawn: [Material; 4], kept: Count) {
  var materials = drawn
  for at, edit item in materials {
    if 2 * at >= kept { item.kept = none }
  }

  if materials.all(item => item.start == 0) { return }
  answers = every_answer(materials)
  start = materials.map(item => Int(item.start))
  scale = each(1_000, 100_000)
  match refine(goal_of(materials, scale), 2_000) {
    :found(steps, closer_may_exist) => {
      expect not closer_may_exist
      (gaps, flux) = answers.get(steps) else panic("that isn't an answer")
      for other, (other_gaps, other_flux) in answers {
        lead = gaps * other_flux - other_gaps * flux
        expect 200 * prime * lead <= scale * flux * other_flux
        expect other != start or lead <= 0
      }
    }
    :ruled_out => expect answers.is_empty()
    :gave_up => panic("a batch this small can be searched in full")
  }
}

// The difference is 0 with three of the first for each of the second.
const pair: List<Material> = [
  Material { limits: [0, 0], gaps: [1, 0, 0], flux: 1, start: 2, kept: none },
  Material { limits: [0, 0], gaps: [-3, 0, 0], flux: 1, start: 6, kept: none },
]

test "running out of work keeps the best answer, and says that there may be a closer one" {
  expect refine(goal_of(pair, 1), 2_000) == :found([6, 2], false)
  expect refine(goal_of(pair, 1), 2_000, max_work: 0) == :found([2, 6], true)
}

test "a batch that leads by just over 0.005 is found" {
  // The best difference is 0. The start's is exactly 0.005, and then a little more.
  expect refine(Goal { ..goal_of(pair, 100 * prime), start: [5, 3] }, 2_000)
    is :found([6, 2] | [5, 3], _)
  expect refine(Goal { ..goal_of(pair, 100 * prime - 1), start: [5, 3] }, 2_000)
    == :found([6, 2], false)
}

test "running out of work rules nothing out" {
  goal = Goal { ..goal_of(pair, 1), bounds: Region { fewest: [3, 0], most: [8, 8] } }
  expect refine(goal, 0, max_work: 0) == :gave_up
}

test "the exact search can settle what the guided one left open" {
  goal = Goal { ..goal_of(pair, 1), bounds: Region { fewest: [3, 6], most: [8, 8] } }
  expect refine(goal, 2_000, max_work: 0) == :ruled_out
}

test "bad advice rules nothing out" {
  goal = goal_of(pair, 1)
  applying = with_total(goal.limits, [2, 6])
  multipliers = applying.map(_ => Integer.from_int(each(0, unit)))
  advice: Advice =
    each(:impossible(multipliers), :no_closer(multipliers, [each(-unit, unit), 0, 0]))
  expect not goal.is_ruled_out(applying, Integer.from_int(0), advice)
}
