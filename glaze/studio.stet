// Reads everything that the potter supplies from the text of four CSV files.
pub module

import unicode
import ./catalog { Analysis, Catalog, Content, MolecularWeight, Oxide, Percent }
import ./glaze { Ingredient, Recipe }
import ./limits { Limit }
import ./names { differ_in_a_point, has_letter_or_numeral, name_key, outline, spaceless_key }
import ./sheet { Mistake, Row, each_row }

pub data Files { oxides: Text, materials: Text, recipes: Text, limits: Text }

// The limits for one firing temperature.
pub data Firing { name: Text, limits: List<Limit> }

pub type Studio {
  pub readonly catalog: Catalog,
  material_names: List<Text> = [],
  recipes: Map<Text, Recipe>,
  firings: Map<Text, Firing>,
}

pub fn Studio.read(files: Files) -> Studio fails Mistake {
  var studio = Studio { catalog: Catalog(), recipes: Map(), firings: Map() }
  var recipe_names = Spellings {}, firing_names = Spellings {}
  each_row(
    "oxides.csv",
    files.oxides,
    ["oxide", "molecular weight", "flux"],
    :any_rows,
    row => studio.add_oxide(row),
  )
  each_row(
    "materials.csv",
    files.materials,
    ["material"],
    :any_rows,
    row => studio.add_material(row),
  )
  each_row(
    "recipes.csv",
    files.recipes,
    ["recipe", "material", "weight"],
    :one_line_rows,
    row => studio.add_ingredient(recipe_names.read(row, "recipe"), row),
  )
  each_row(
    "limits.csv",
    files.limits,
    ["firing", "oxide", "min", "max"],
    :one_line_rows,
    row => studio.add_limit(firing_names.read(row, "firing"), row),
  )
  studio
}

pub fn Studio.recipe(self, name: Str) -> Recipe? { @recipes.get(name_key(name)) }
pub fn Studio.firing(self, name: Str) -> Firing? { @firings.get(name_key(name)) }
pub fn Studio.all_recipes(self) -> List<Recipe> { @recipes.values() }
pub fn Studio.all_firings(self) -> List<Firing> { @firings.values() }

// Returns a material's name as materials.csv spells it, or none if it isn't there.
pub fn Studio.material_name(self, name: Str) -> Text? {
  key = name_key(name)
  @material_names.first_where(listed => name_key(listed) == key)
}

fn Studio.add_oxide(edit self, row: Row) {
  name = row.text("oxide")
  molecular_weight = MolecularWeight.of(row.number("molecular weight"))
    else fail row.mistake("molecular weight can't be 0")
  is_flux = match row.text("flux").lower_ascii() {
    "yes" => true
    "no" => false
    else => fail row.mistake("flux must be yes or no")
  }

  @catalog.add_oxide(Oxide { name, molecular_weight, is_flux }) catch duplicate {
    fail row.mistake("{duplicate.name} is listed twice")
  }
}

fn Studio.add_material(edit self, row: Row) {
  name = row.text("material")
  var analysis = Analysis { contents: [] }
  for key, cell in row.cells {
    if key is "material" | "notes" { continue }
    percent = Percent.of(row.number(key)) else fail row.mistake("{cell.column} is over 100%")
    if key == "loi" {
      analysis.loss_on_ignition = percent
    } else {
      analysis.contents.push(Content { oxide: cell.column, percent })
    }
  }

  @catalog.add_material(name, analysis) catch duplicate {
    fail row.mistake("{duplicate.name} is listed twice")
  }

  @material_names.push(name)
}

// How each name in a column was first written, by its outline.
type Spellings { first: Map<Text, List<Text>> = Map() }

// Refuses a ditto mark, and a name that differs from an earlier one only in spaces, punctuation or
// symbols. Its row would otherwise start a recipe or a firing of its own, and be missing from the
// one that was meant.
fn Spellings.read(edit self, row: Row, column: Str) -> Text {
  name = row.text(column)
  if not has_letter_or_numeral(name) {
    fail row.mistake("a {column}'s name needs a letter or a numeral, and {name} has none")
  }

  edit alike = @first.get_or_insert(outline(name), [])
  earlier = alike.first_where(other => not differ_in_a_point(name, other)) else {
    alike.push(name)
    return name
  }

  if name_key(name) == name_key(earlier) { return name }
  is_spacing = spaceless_key(name) == spaceless_key(earlier)
  slip: Str = if is_spacing { "spaces" } else { "punctuation or symbols" }
  fail row.mistake("{name} and {earlier} differ only in {slip}")
}

fn Studio.add_ingredient(edit self, name: Str, row: Row) {
  material = row.text("material")
  edit recipe = @recipes.get_or_insert(name_key(name), Recipe { name, ingredients: [] })

  // Two versions of a recipe under one name would otherwise be judged as a mixture of both.
  if recipe.ingredients.any(other => name_key(other.material) == name_key(material)) {
    fail row.mistake("{material} is listed twice in {name}")
  }

  recipe.ingredients.push(Ingredient { material, weight: row.number("weight") })
}

fn Studio.add_limit(edit self, name: Str, row: Row) {
  oxides = row.text("oxide").split('+').map(oxide => copy unicode.trim(oxide))
  if oxides.has("") or Set.of(oxides.map(oxide => name_key(oxide))).size < oxides.size {
    fail row.mistake("a sum must name different oxides, as in K2O+Na2O")
  }

  (least, most) = (row.optional_number("min"), row.optional_number("max"))
  if least is none and most is none { fail row.mistake("min and max are both blank") }
  if least is some(low) and most is some(high) and low > high {
    fail row.mistake("min is above max")
  }

  edit firing = @firings.get_or_insert(name_key(name), Firing { name, limits: [] })
  firing.limits.push(Limit { oxides, min: least else 0, max: most })
}
