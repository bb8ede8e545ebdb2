import ./samples { cone_10, judge_for, leach, recipe_of, sample_catalog }

fn bucket_of(materials: [Text], limits: [Limit], size: Weight, step: Weight) -> Bucket {
  recipe = recipe_of(materials, List.filled(materials.size, Weight(1)))
  Bucket(sample_catalog(), recipe, limits, Batch { size, step })
}

const any_flux: List<Limit> = [Limit { oxides: ["CaO"] }]

test "a bucket may be larger or smaller than the tile" {
  expect bucket_of(leach, cone_10, 5000, 5).scale([40, 30, 20, 10])
    == :found([2000, 1500, 1000, 500])
  expect bucket_of(leach, cone_10, 12, 0.25).scale([40, 30, 20, 10])
    == :found([4.75, 3.5, 2.5, 1.25])
}

test "a tie for the last step goes to the ingredient that's listed first" {
  expect bucket_of(leach, any_flux, 10, 1).scale([0, 25, 50, 25]) == :found([0, 3, 5, 2])
}

// The limits allow from 54.579% to 64.316% of silica.
test "weights that rounding takes outside a limit are rounded the other way, or not given" {
  lime: List<Text> = ["Whiting", "Silica"]
  glass = [Limit { oxides: ["SiO2"], min: 2, max: 3 }]
  expect bucket_of(lime, glass, 1000, 10).scale([45.4, 54.6]) == :found([450, 550])
  expect bucket_of(lime, glass, 1100, 100).scale([45.4, 54.6]) == :found([400, 700])
  expect bucket_of(lime, glass, 1000, 50).scale([35.7, 64.3]) == :found([400, 600])
  expect bucket_of(lime, glass, 1000, 250).scale([35.7, 64.3]) == :none_passes
}

test "weights that would have no flux aren't given" {
  expect bucket_of(["Whiting", "Silica"], any_flux, 1, 1).scale([40, 60]) == :found([1, 0])
  expect bucket_of(["Whiting", "Silica"], any_flux, 1, 1).scale([0, 60]) == :none_passes
}

test "a tile that weighs nothing gets no bucket" {
  expect bucket_of(leach, any_flux, 100, 1).scale([0, 0, 0, 0]) == :none_passes
}

test "a material without an analysis gets no bucket" {
  expect bucket_of(leach + ["Ash"], cone_10, 100, 1) fails Problem(:no_analysis(["Ash"]))
}

test "the largest tile in the largest bucket, in the smallest steps" {
  most: Weight = 9_223_372_036_854.775807
  tile: List<Weight> = [4_000_000_000_000, 3_000_000_000_000, 2_000_000_000_000, 0.000001]
  :found(weights) =
    bucket_of(leach, any_flux, most, 0.000001).scale(tile) else panic("it has some flux")
  expect weights.sum() == most
  expect bucket_of(leach, any_flux, most, 0.000001).scale(weights) == :found(weights)
}

type Parts = Int where 0 <= it <= 12
type StepCount = Int where 1 <= it <= 300

// The model rounds each share down, and then hands out the steps that are left one at a time.
test "a bucket has the plainly rounded weights whenever they pass" (
  parts: [Parts; 4],
  step_count: StepCount,
) {
  total = parts.sum()
  if total == 0 { return }
  var steps = parts.map(part => part * step_count / total)
  var lost = parts.map(part => part * step_count % total)
  while steps.sum() < step_count {
    at = lost.find(lost.max() else panic("there are four")) else panic("it's one of them")
    steps[at] += 1
    lost[at] = -1
  }

  limits = each(any_flux, cone_10)
  rounded = steps.map(count => Weight.units(count * 250_000))
  bucket = bucket_of(leach, limits, Weight.units(step_count * 250_000), 0.25)
  scaled = bucket.scale(parts.map(part => Weight.units(part * 100_000)))
  expect (scaled == :found(rounded)) == judge_for(leach, limits).passes(rounded)
}

// The limit is so narrow that few of the 924 roundings pass, if any. The model tries them all.
test "with twelve weights to round, a bucket is found if there is one" (
  width: Parts,
  offset: StepCount,
) {
  materials = leach + leach + leach + ["Gum"]
  tile = List.filled(12, Weight(10.5)) + [4]
  glass = Limit {
    oxides: ["SiO2"],
    min: Weight.units(2_800_000 + offset * 2_000),
    max: Weight.units(2_800_000 + offset * 2_000 + width * 1_000),
  }

  // Three of each material can add 0 to 3 steps between them.
  judge = judge_for(leach, [glass])
  exists = any code in 0..256 {
    extra = List.filled_by(4, at => (code >> (2 * at)) & 3)
    extra.sum() == 6 and judge.passes(extra.map(steps => Weight.units((30 + steps) * 1_000_000)))
  }

  scaled = bucket_of(materials, [glass], 130, 1).scale(tile)
  expect if exists { scaled is :found(_) } else { scaled == :none_passes }
}

test "with many more, the search stops early rather than refuse or run on" {
  materials = List.filled(10, leach).flat_map(names => names)
  exact = Limit { oxides: ["SiO2"], min: 3.1, max: 3.1 }
  expect bucket_of(materials, [exact], 420, 1).scale(List.filled(40, Weight(10.5))) == :gave_up
}
