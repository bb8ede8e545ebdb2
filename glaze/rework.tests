import ./catalog { Analysis, Content }
import ./glaze { Recipe }
import ./samples { cone_10, leach, recipe_of, sample_catalog }

fn shelf() -> Catalog {
  var catalog = sample_catalog()
  catalog.add_material("Soda Spar", Analysis {
    contents: [
      Content { oxide: "Na2O", percent: 10 },
      Content { oxide: "Al2O3", percent: 19 },
      Content { oxide: "SiO2", percent: 70 },
    ],
  })

  catalog
}

const clear = recipe_of(leach, [40, 30, 20, 10])
const tile = Batch { size: 100, step: 1 }

fn with_soda(recipe: Recipe, keep: [Text], limits: [Limit], batch: Batch) -> Rework {
  rework(shelf(), Swap(recipe, "Feldspar", ["Soda Spar"]), keep, limits, batch)
}

fn Rework.found(self) -> Reworked {
  :found(reworked) = @outcome else panic("there's no rework")
  reworked
}

test "gum is kept without asking, and a material that the swap doesn't list is ignored" {
  gummed = recipe_of(leach + ["Gum"], [40, 30, 20, 9.8, 0.2])
  answer = with_soda(gummed, ["Cobalt", "KAOLIN", "Feldspar"], cone_10, tile)
  expect answer.kept == ["Kaolin", "Gum"] and answer.found().weights[2..4] == [10, 1]
}

test "each reason for having no rework is told apart" {
  magnesia = [Limit { oxides: ["MgO"], min: 0.1 }]
  expect with_soda(clear, ["Silica"], magnesia, tile).outcome == :no_mixture
  expect with_soda(clear, ["Silica"], cone_10, Batch { size: 2, step: 1 }).outcome == :too_coarse

  little_silica = [Limit { oxides: ["SiO2"], max: 0.5 }]
  expect with_soda(clear, [], little_silica, tile).outcome is :found(_)
  expect with_soda(clear, ["Silica"], little_silica, tile).outcome == :kept_weights
}

test "kept weights that don't add up to the batch leave no rework" {
  even = recipe_of(leach, [1, 1, 1, 1])
  batch = Batch { size: each(101, 102), step: 1 }
  expect with_soda(even, leach + ["Soda Spar"], [Limit { oxides: ["CaO"] }], batch).outcome
    == :kept_weights
}

test "the old recipe's reason for having no verdict comes before the swap's" {
  zircon = recipe_of(["Zircon", "Whiting"], [1, 1])
  expect rework(shelf(), Swap(zircon, "Zircon", ["Mud"]), [], cone_10, tile) fails Problem(
    :no_molecular_weight("ZrO2")
  )
  expect rework(shelf(), Swap(clear, "Silica", ["Kaolin", "Mud"]), [], cone_10, tile) fails Problem(
    :no_analysis(["Mud"])
  )

  (before, after) = each(("Silica", "Mud"), ("Whiting", "Silica"))
  expect rework(
    shelf(),
    Swap(recipe_of([before], [1]), before, [after]),
    [],
    cone_10,
    tile,
  ) fails Problem(:no_flux)
}

test "an oxide is missed only if the old glaze had some" {
  expect with_soda(clear, [], cone_10, tile).unsupplied.map(oxide => oxide.name) == ["K2O"]
  expect with_soda(recipe_of(leach, [0, 3, 2, 1]), [], cone_10, tile).unsupplied.is_empty()
}

test "the largest batch in the smallest steps, with nothing kept or everything" {
  batch = Batch { size: 9_223_372_036_854.775807, step: 0.000001 }
  heavy = recipe_of(leach, List.filled(4, Weight(9_000_000_000_000)))
  free = with_soda(heavy, [], cone_10, batch).found()
  expect free.weights.sum() == batch.size and not free.closer_may_exist

  // Each quarter rounds up, so together they're more than the batch.
  expect with_soda(heavy, leach + ["Soda Spar"], [Limit { oxides: ["CaO"] }], batch).outcome
    == :kept_weights
}

test "a swap for an identical material comes back unchanged" {
  var catalog = shelf()
  catalog.add_material("Flint", Analysis { contents: [Content { oxide: "SiO2", percent: 100 }] })
  batch = Batch { size: 500, step: each(5, 0.01) }
  expect rework(catalog, Swap(clear, "Silica", ["Flint"]), [], cone_10, batch).found().weights
    == [200, 100, 50, 150]
}
