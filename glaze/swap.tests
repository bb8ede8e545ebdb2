import ./samples { leach, recipe_of }

const clear = recipe_of(leach, [40, 30, 20, 10])

test "the first new material takes the old one's weight, and the others join at 0" {
  swap = Swap(clear, " FELDSPAR", ["Stone", "kaolin", "Ash"])
  expect swap.original == clear and swap.replaced == "Feldspar"
  expect swap.recipe
    == recipe_of(["Silica", "Whiting", "Kaolin", "Stone", "Ash"], [30, 20, 10, 40, 0])
}

test "a material that's already listed keeps its place and its spelling" {
  expect Swap(clear, "Whiting", ["feldspar"]).recipe
    == recipe_of(["Feldspar", "Silica", "Kaolin"], [60, 30, 10])
}

test "a material that a library caller lists twice is added up, and all of it is replaced" {
  swap = Swap(recipe_of(["Ash", "Clay", "ash", "clay"], [1, 2, 4, 8]), "Ash", ["Stone"])
  expect swap.original == recipe_of(["Ash", "Clay"], [5, 10])
  expect swap.recipe == recipe_of(["Clay", "Stone"], [10, 5])
}

test "a mistake names the material at fault" {
  expect Swap(clear, "Silica", []) fails :nothing_offered("Silica")
  expect Swap(clear, "Silica", ["Flint", "silica"]) fails :replaces_itself("silica")
  expect Swap(clear, "Silica", ["Flint", "Sand", "flint"]) fails :offered_twice("flint")
  expect Swap(clear, "Granite", ["Flint"]) fails :not_listed("Granite", "Test")

  heavy = recipe_of(["Ash", "Clay"], [9_000_000_000_000, 9_000_000_000_000])
  expect Swap(heavy, "Ash", ["Clay"]) fails :too_heavy("Clay", "Test")
}
