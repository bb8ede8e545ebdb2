import ./batch { Batch }
import ./glaze { assess }

const sample = Files {
  oxides: "oxide,molecular weight,flux\nCaO,56.08,yes\n",
  materials: "material,CaO,SiO2,LOI,notes\nWhiting,56,,44,from the old mine\n",
  recipes: "recipe,material,weight\nClear,Whiting,20\n",
  limits: "firing,oxide,min,max\nCone 6,SiO2,2,\n",
}

fn mistake_in(files: Files) -> Text {
  _ = Studio.read(files) catch mistake { return "{mistake}" }
  "none"
}

test "reads an analysis, and leaves out its blank cells" {
  known = Studio.read(Files { ..sample, materials: sample.materials + "Ash,,,,ask Jo\n" }).catalog
  expect known.oxide("CaO") == Oxide { name: "CaO", molecular_weight: 56.08, is_flux: true }
  expect known.analysis("Whiting")
    == Analysis { contents: [Content { oxide: "CaO", percent: 56 }], loss_on_ignition: 44 }
  expect known.analysis("Ash") is none
}

test "a firing gets all of its rows, wherever they are and whatever their case" {
  rows = sample.limits + "Cone 10,SiO2,3,5\ncone 6 ,K2O + Na2O,,0.3\n"
  expect Studio.read(Files { ..sample, limits: rows }).firing("CONE 6") == Firing {
    name: "Cone 6",
    limits: [Limit { oxides: ["SiO2"], min: 2 }, Limit { oxides: ["K2O", "Na2O"], max: 0.3 }],
  }
}

test "reads what a spreadsheet saves" {
  recipes = "\u{feff}Weight, Recipe ,Material,,\r\n,,,,\r\n 2.5 ,\"Jo's, blue\",Whiting,,\r\n"
  expect Studio.read(Files { ..sample, recipes }).all_recipes() == [
    Recipe { name: "Jo's, blue", ingredients: [Ingredient { material: "Whiting", weight: 2.5 }] },
  ]
}

test "mistakes in oxides" {
  (row, message) = each(
    ("cao,56,yes", "cao is listed twice"),
    ("MgO,0,yes", "molecular weight can't be 0"),
    ("MgO,40,maybe", "flux must be yes or no"),
    ("MgO,40,", "flux is blank"),
  )
  expect mistake_in(Files { ..sample, oxides: sample.oxides + row })
    == "oxides.csv, line 3: {message}"
}

test "mistakes in materials" {
  (row, message) = each(
    ("whiting,55,,,", "whiting is listed twice"),
    ("Silica,,100.1,,", "SiO2 is over 100%"),
    (",,100,,", "material is blank"),
  )
  expect mistake_in(Files { ..sample, materials: sample.materials + row })
    == "materials.csv, line 3: {message}"
}

test "mistakes in recipes" {
  not_a_number: Str = "weight must be a number with up to 12 digits before the point and 6 after it"
  (row, message) = each(
    ("clear,whiting,5", "whiting is listed twice in clear"),
    ("Clear,Silica,-1", "weight can't be negative"),
    ("Clear,Silica,", "weight is blank"),
    ("Clear,Silica,0.1234567", not_a_number),
    ("Clear,Silica,1e30", not_a_number),
  )
  expect mistake_in(Files { ..sample, recipes: sample.recipes + row })
    == "recipes.csv, line 3: {message}"
}

test "mistakes in limits" {
  (row, message) = each(
    ("Cone 6,CaO,,", "min and max are both blank"),
    ("Cone 6,CaO,2,1", "min is above max"),
    ("Cone 6,CaO+,0,1", "a sum must name different oxides, as in K2O+Na2O"),
    ("Cone 6,CaO+cao,0,1", "a sum must name different oxides, as in K2O+Na2O"),
  )
  expect mistake_in(Files { ..sample, limits: sample.limits + row })
    == "limits.csv, line 3: {message}"
}

test "no cell is lost to a missing heading or a decimal comma" {
  expect mistake_in(Files { ..sample, limits: "firing,oxide,min,maximum\n" })
    == "limits.csv, line 1: there is no column called max"
  expect mistake_in(Files { ..sample, materials: "material,\nSilica,100" })
    == "materials.csv, line 2: column 2 has no heading"
  expect mistake_in(Files { ..sample, oxides: "" })
    == "oxides.csv, line 1: there is no column called oxide"
  expect Studio.read(Files {
    ..sample,
    recipes: sample.recipes + "Clear,Silica,2,5",
  }) fails Mistake { line: 3, .. }
}

// Ways to type a name that a spreadsheet doesn't tell apart.
table Gap   | typed: Str {
  space     | " "
  two       | "  "
  no_break  | "\u{a0}"
  narrow    | "\u{202f}"
  tab       | "\t"
  with_mark | " \u{200b} "
}

table Unseen      | typed: Str {
  nothing         | ""
  zero_width      | "\u{200b}"
  soft_hyphen     | "\u{ad}"
  direction_mark  | "\u{200e}"
  byte_order_mark | "\u{feff}"
}

data Spelling { gap: Gap, unseen: Unseen, in_capitals: Bool }

fn Spelling.of(self, name: Str) -> Text {
  spaced = name.replace(" ", @gap.typed)
  cased = if @in_capitals { spaced.upper_ascii() } else { spaced }
  "{@unseen.typed}{cased[..1]}{@unseen.typed}{cased[1..]}{@unseen.typed}"
}

test "names that look alike are the same name, in every file" (ways: [Spelling; 13]) {
  studio = Studio.read(Files {
    oxides: "oxide,{ways[0].of("molecular weight")},flux\n{ways[1].of("CaO")},56.08,yes",
    materials: "material,{ways[2].of("CaO")},LOI\n{ways[3].of("Bone Ash")},56,44\nLime,100,",
    recipes: """
      recipe,material,weight
      {ways[4].of("New Clear")},{ways[5].of("Bone Ash")},1
      New Clear 2,Lime,1
      {ways[6].of("New Clear")},Lime,2
      """,
    limits: """
      firing,oxide,min,max
      {ways[7].of("Cone 10")},{ways[8].of("CaO")},1,
      Cone 1.0,CaO,3,
      {ways[9].of("Cone 10")},CaO,2,
      """,
  })

  recipe = studio.recipe(ways[10].of("New Clear")) else panic("the recipe wasn't found")
  firing = studio.firing(ways[11].of("Cone 10")) else panic("the firing wasn't found")
  expect recipe.weights() == [1, 2]
  expect assess(studio.catalog, recipe, firing.limits, Batch { size: 3, step: 1 }).verdict.findings
      .map(finding => finding.standing)
    == [:ok, :low]
  expect studio.catalog.oxide(ways[12].of("CaO")) is not none
}

test "a name that can't be seen is blank" (unseen: Unseen) {
  expect mistake_in(Files { ..sample, limits: sample.limits + "{unseen.typed},CaO,0,1" })
    == "limits.csv, line 3: firing is blank"
  expect mistake_in(Files { ..sample, materials: "material,{unseen.typed}\nSilica,100" })
    == "materials.csv, line 2: column 2 has no heading"
}

// Names that differ in more than spaces, each in three pieces.
table Meant | first: Str | second: Str | third: Str {
  cone_6    | "Co"       | "ne"        | "6"
  cone_06   | "Cone"     | "0"         | "6"
  cone_0_6  | "Cone"     | "0"         | "+6"
}

data Typed { meant: Meant, gaps: [Gap?; 2], unseen: Unseen, in_capitals: Bool }
type TypedNames = List<Typed> where it.size <= 6

fn Typed.written(self) -> Text {
  (a, b) = (@gaps[0]?.typed else "", @gaps[1]?.typed else "")
  name = "{@meant.first}{a}{@unseen.typed}{@meant.second}{b}{@meant.third}"
  if @in_capitals { name.upper_ascii() } else { name }
}

fn Typed.is_spaced_like(self, other: Typed) -> Bool {
  @gaps.map(gap => gap is none) == other.gaps.map(gap => gap is none)
}

test "however a name is spaced, it keeps all its rows or the file is refused" (names: TypedNames) {
  in_limits = each(true, false)
  var files = Files { ..sample, limits: "firing,oxide,min,max\nRaku,SiO2,2,\n" }
  for at, name in names {
    if in_limits {
      files.limits.add("{name.written()},CaO,{at},\n")
    } else {
      files.recipes.add("{name.written()},Frit {at},1\n")
    }
  }

  for at, name in names {
    first = names.first_where(other => other.meant == name.meant) else panic("it's in the list")
    if not name.is_spaced_like(first) {
      file: Str = if in_limits { "limits.csv" } else { "recipes.csv" }
      expect mistake_in(files)
        == "{file}, line {at + 3}: {name.written()} and {first.written()} differ only in spaces"
      return
    }
  }

  studio = Studio.read(files)
  for name in names {
    kept = if in_limits {
      studio.firing(name.written())?.limits.size
    } else {
      studio.recipe(name.written())?.ingredients.size
    }

    expect kept == names.count(other => other.meant == name.meant)
  }
}

test "spaces still count in a name that's asked for, and between a recipe and a firing" {
  studio = Studio.read(Files { ..sample, recipes: sample.recipes + "Cone6,Whiting,1" })
  expect studio.recipe("Cone6") is not none and studio.recipe("Cone 6") is none
  expect studio.firing("Cone 6") is not none and studio.firing("Cone6") is none
}

// What becomes of a second row, when its name is typed in another way than the first's.
type Fate = kept | refused | separate

fn fate_of(first: Str, second: Str, in_limits: Bool) -> Fate {
  (a, b) = (first.replace("\"", "\"\""), second.replace("\"", "\"\""))
  files = if in_limits {
    Files { ..sample, limits: "firing,oxide,min,max\n\"{a}\",CaO,1,\n\"{b}\",SiO2,2,\n" }
  } else {
    Files { ..sample, recipes: "recipe,material,weight\n\"{a}\",Whiting,1\n\"{b}\",Silica,2\n" }
  }

  studio = Studio.read(files) catch _ { return :refused }
  rows = if in_limits {
    studio.firing(first)?.limits.size
  } else {
    studio.recipe(first)?.ingredients.size
  }

  if rows == 2 { :kept } else { :separate }
}

const whole_names: List<Text> = ["Val's 9-6+", "Cone 10", "Iron 1.5"]

test "no stray character, anywhere in a name, silently drops its row" {
  (name, in_limits) = (each(whole_names), each(true, false))
  for code in 0..0x3040 {
    char = Char.of(u32(code)) else panic("these are below the surrogates")
    if unicode.category(char).label[0] is 'L' | 'M' | 'N' or char == '+' { continue }

    // ASCII and the control characters go in every place, and the rest take turns.
    for at in 0..=name.size {
      if code >= 0xa0 and at != code % (name.size + 1) { continue }
      typed = "{name[..at]}{char}{name[at..]}"
      if typed == "Cone 1.0" { continue }  // A point between digits means something.
      expect fate_of(name, typed, in_limits) != :separate
      expect fate_of(typed, name, in_limits) != :separate
    }
  }
}

test "every control character that isn't a space is ignored, anywhere in a name" {
  for code in 0..0xa0 {
    char = Char(u8(code))
    if 0x20 <= code < 0x7f or char.is_space() { continue }
    for at in 0..=7 {
      expect fate_of("Cone 10", "{"Cone 10"[..at]}{char}{"Cone 10"[at..]}", true) == :kept
    }
  }
}

test "punctuation that's missing or of another kind is a mistake" {
  mark = each("", " ", "’", "`", "´", "ʼ", "–", "−", "_", "--", ". ", "\u{fffc}", "™", "🔥")
  expect fate_of("Val's Clear", "Val{mark}s Clear", false) == :refused
  expect fate_of("Cone 9-10", "Cone 9{mark}10", true) == :refused
}

test "one more letter, numeral or plus sign makes another name" {
  (name, extra) = (each(whole_names), each("a", "é", "ж", "釉", "0", "½", "Ⅳ", "٣", "+"))
  for at in 0..=name.size {
    expect fate_of(name, "{name[..at]}{extra}{name[at..]}", true) == :separate
  }
}

test "so does a point between digits, or a mark on a letter" {
  (a, b) = each(("1.5", "15"), ("1.25", "12.5"), ("Celadon", "Ce\u{301}ladon"), ("ขาว", "ข้าว"))
  expect fate_of(a, b, false) == :separate and fate_of(b, a, false) == :separate
}

test "a name is compared with every earlier one" {
  rows = "Iron 15,Whiting,1\nIron 1.5,Whiting,1\nIron-1.5,Silica,1\n"
  expect mistake_in(Files { ..sample, recipes: sample.recipes + rows })
    == "recipes.csv, line 5: Iron-1.5 and Iron 1.5 differ only in punctuation or symbols"
}

// What may be typed in a cell, in place of what belongs there.
table Scribble | typed: Str {
  ditto        | "\""
  saved_ditto  | "\"\"\"\""
  curly_ditto  | "”"
  apostrophes  | "''"
  ditto_sign   | "\u{3003}"
  dash         | "-"
  plus         | "+"
  quoted_mark  | "\"?\""
}

type Line = Int where 0 <= it < 4
type Place = name | note | last_note
type Scribbles = List<(Line, Place, Scribble)> where it.size <= 4

// Four rows with one name, which have a note in the middle and another at the end.
fn scribbled(scribbles: Scribbles, in_limits: Bool, line_ending: Str) -> Files {
  var rows: List<List<Text>> = List.filled_by(4, at => ["Raku", "", "M{at}", "1", "2", ""])
  for (line, place, scribble) in scribbles { rows[line][[0, 1, 5][Int(place)]] = scribble.typed }

  body = rows.map(row => row.join(",") + line_ending).join("")
  if in_limits {
    Files { ..sample, limits: "firing,notes,oxide,min,max,source\n{body}" }
  } else {
    Files { ..sample, recipes: "recipe,notes,material,weight,price,source\n{body}" }
  }
}

test "every line is counted, or the first that was scribbled on is blamed" (scribbles: Scribbles) {
  in_limits = each(true, false)
  files = scribbled(scribbles, in_limits, each("\n", "\r\n"))

  // Only a name or a bare quote can be at fault, and a later scribble replaces an earlier one.
  var faults = Map<(Line, Place), Bool>()
  for (line, place, scribble) in scribbles {
    faults[(line, place)] = place == :name or scribble == :ditto
  }

  first = faults.filter_map((cell, is_fault) => if is_fault { Int(cell.0) } else { none }).min()
  studio = Studio.read(files) catch mistake {
    expect mistake.line - 2 == first
    return
  }

  expect first is none
  if in_limits {
    expect studio.firing("Raku")?.limits.size == 4
  } else {
    expect studio.recipe("Raku")?.ingredients.size == 4
  }
}

test "any two ditto marks are blamed on the row of the first" {
  (first, second) = (Line(each(0..3)), Line(each(1..4)))
  if first >= second { return }
  scribbles: Scribbles = [(first, each(Place.all), :ditto), (second, each(Place.all), :ditto)]
  files = scribbled(scribbles, each(true, false), each("\n", "\r\n"))
  expect Studio.read(files) fails Mistake { line, .. } and line == first + 2
}

test "even a cell that holds only a line break is a mistake, but a heading isn't" {
  cell = "\"{each("\n", "\r\n", "\r")}\""
  expect Studio.read(Files {
    ..sample,
    limits: "firing,oxide,min,max\nRaku,CaO,1,{cell}\n",
  }) fails Mistake { line: 2, .. }

  expect mistake_in(Files {
    ..sample,
    limits: "firing,oxide,min,max,\"my\nnotes\"\nRaku,CaO,1,,\n",
  }) == "none"
}
