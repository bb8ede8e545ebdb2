const sample = Files {
  oxides: "oxide,molecular weight,flux\nCaO,56.08,yes\n",
  materials: "material,CaO,SiO2,LOI,notes\nWhiting,56,,44,from the old mine\n",
  recipes: "recipe,material,weight\nClear,Whiting,20\n",
  limits: "firing,oxide,min,max\nCone 6,SiO2,2,\n",
}

fn mistake_in(files: Files) -> Text {
  _ = Studio.read(files) catch mistake { return "{mistake}" }
  "none"
}

test "reads an analysis, and leaves out its blank cells" {
  known = Studio.read(Files { ..sample, materials: sample.materials + "Ash,,,,ask Jo\n" }).catalog
  expect known.oxide("CaO") == Oxide { name: "CaO", molecular_weight: 56.08, is_flux: true }
  expect known.analysis("Whiting")
    == Analysis { contents: [Content { oxide: "CaO", percent: 56 }], loss_on_ignition: 44 }
  expect known.analysis("Ash") is none
}

test "a firing gets all of its rows, wherever they are and whatever their case" {
  rows = sample.limits + "Cone 10,SiO2,3,5\ncone 6 ,K2O + Na2O,,0.3\n"
  expect Studio.read(Files { ..sample, limits: rows }).firing("CONE 6") == Firing {
    name: "Cone 6",
    limits: [Limit { oxides: ["SiO2"], min: 2 }, Limit { oxides: ["K2O", "Na2O"], max: 0.3 }],
  }
}

test "reads what a spreadsheet saves" {
  recipes = "\u{feff}Weight, Recipe ,Material,,\r\n,,,,\r\n 2.5 ,\"Jo's, blue\",Whiting,,\r\n"
  expect Studio.read(Files { ..sample, recipes }).all_recipes() == [
    Recipe { name: "Jo's, blue", ingredients: [Ingredient { material: "Whiting", weight: 2.5 }] },
  ]
}

test "mistakes in oxides" {
  (row, message) = each(
    ("cao,56,yes", "cao is listed twice"),
    ("MgO,0,yes", "molecular weight can't be 0"),
    ("MgO,40,maybe", "flux must be yes or no"),
    ("MgO,40,", "flux is blank"),
  )
  expect mistake_in(Files { ..sample, oxides: sample.oxides + row })
    == "oxides.csv, line 3: {message}"
}

test "mistakes in materials" {
  (row, message) = each(
    ("whiting,55,,,", "whiting is listed twice"),
    ("Silica,,100.1,,", "SiO2 is over 100%"),
    (",,100,,", "material is blank"),
  )
  expect mistake_in(Files { ..sample, materials: sample.materials + row })
    == "materials.csv, line 3: {message}"
}

test "mistakes in recipes" {
  not_a_number: Str = "weight must be a number with up to 12 digits before the point and 6 after it"
  (row, message) = each(
    ("clear,whiting,5", "whiting is listed twice in clear"),
    ("Clear,Silica,-1", "weight can't be negative"),
    ("Clear,Silica,", "weight is blank"),
    ("Clear,Silica,0.1234567", not_a_number),
    ("Clear,Silica,1e30", not_a_number),
  )
  expect mistake_in(Files { ..sample, recipes: sample.recipes + row })
    == "recipes.csv, line 3: {message}"
}

test "mistakes in limits" {
  (row, message) = each(
    ("Cone 6,CaO,,", "min and max are both blank"),
    ("Cone 6,CaO,2,1", "min is above max"),
    ("Cone 6,CaO+,0,1", "a sum must name different oxides, as in K2O+Na2O"),
    ("Cone 6,CaO+cao,0,1", "a sum must name different oxides, as in K2O+Na2O"),
  )
  expect mistake_in(Files { ..sample, limits: sample.limits + row })
    == "limits.csv, line 3: {message}"
}

test "no cell is lost to a missing heading or a decimal comma" {
  expect mistake_in(Files { ..sample, limits: "firing,oxide,min,maximum\n" })
    == "limits.csv, line 1: there is no column called max"
  expect mistake_in(Files { ..sample, materials: "material,\nSilica,100" })
    == "materials.csv, line 2: column 2 has no heading"
  expect mistake_in(Files { ..sample, oxides: "" })
    == "oxides.csv, line 1: there is no column called oxide"
  expect Studio.read(Files {
    ..sample,
    recipes: sample.recipes + "Clear,Silica,2,5",
  }) fails Mistake { line: 3, .. }
}
