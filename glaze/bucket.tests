import ./samples { cone_10, judge_for, leach, recipe_of, sample_catalog }

fn bucket_of(materials: [Text], limits: [Limit], size: Weight, step: Weight) -> Bucket {
  recipe = recipe_of(materials, List.filled(materials.size, Weight(1)))
  Bucket(sample_catalog(), recipe, limits, Batch { size, step })
}

const any_flux: List<Limit> = [Limit { oxides: ["CaO"] }]

test "a bucket may be larger or smaller than the tile" {
  expect bucket_of(leach, cone_10, 5000, 5).scale([40, 30, 20, 10]) == [2000, 1500, 1000, 500]
  expect bucket_of(leach, cone_10, 12, 0.25).scale([40, 30, 20, 10]) == [4.75, 3.5, 2.5, 1.25]
}

test "a tie for the last step goes to the ingredient that's listed first" {
  expect bucket_of(leach, any_flux, 10, 1).scale([0, 25, 50, 25]) == [0, 3, 5, 2]
}

// The limits allow from 54.579% to 64.316% of silica.
test "weights that rounding takes outside a limit aren't given" {
  lime: List<Text> = ["Whiting", "Silica"]
  glass = [Limit { oxides: ["SiO2"], min: 2, max: 3 }]
  expect bucket_of(lime, glass, 1000, 10).scale([45.4, 54.6]) == [450, 550]
  expect bucket_of(lime, glass, 1100, 100).scale([45.4, 54.6]) is none
  expect bucket_of(lime, glass, 1000, 50).scale([35.7, 64.3]) is none
}

test "weights that rounding leaves with no flux aren't given" {
  expect bucket_of(["Whiting", "Silica"], any_flux, 1, 1).scale([40, 60]) is none
}

test "a tile that weighs nothing gets no bucket" {
  expect bucket_of(leach, any_flux, 100, 1).scale([0, 0, 0, 0]) is none
}

test "a material without an analysis gets no bucket" {
  expect bucket_of(leach + ["Ash"], cone_10, 100, 1) fails Problem(:no_analysis(["Ash"]))
}

test "the largest tile in the largest bucket, in the smallest steps" {
  most: Weight = 9_223_372_036_854.775807
  tile: List<Weight> = [4_000_000_000_000, 3_000_000_000_000, 2_000_000_000_000, 0.000001]
  weights = bucket_of(leach, any_flux, most, 0.000001).scale(tile) else panic("it has some flux")
  expect weights.sum() == most
  expect bucket_of(leach, any_flux, most, 0.000001).scale(weights) == weights
}

type Parts = Int where 0 <= it <= 12
type StepCount = Int where 1 <= it <= 300

// The model rounds each share down, and then hands out the steps that are left one at a time.
test "a bucket has the plainly rounded weights, exactly when they pass" (
  parts: [Parts; 4],
  step_count: StepCount,
) {
  total = parts.sum()
  if total == 0 { return }
  var steps = parts.map(part => part * step_count / total)
  var lost = parts.map(part => part * step_count % total)
  while steps.sum() < step_count {
    at = lost.find(lost.max() else panic("there are four")) else panic("it's one of them")
    steps[at] += 1
    lost[at] = -1
  }

  limits = each(any_flux, cone_10)
  rounded = steps.map(count => Weight.units(count * 250_000))
  expected: List<Weight>? = if judge_for(leach, limits).passes(rounded) { rounded } else { none }
  bucket = bucket_of(leach, limits, Weight.units(step_count * 250_000), 0.25)
  expect bucket.scale(parts.map(part => Weight.units(part * 100_000))) == expected
}
