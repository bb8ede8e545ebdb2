import ./bucket { Scaled }
import ./catalog { Analysis, Content }
import ./closest { Closest }
import ./formula { Total }
import ./glaze { assess }
import ./limits { Bound, Limit }
import ./samples { cone_10, leach, recipe_of, sample_catalog }

const glass = Limit { oxides: ["SiO2"], min: 2, max: 3 }
const magnesia = Limit { oxides: ["MgO"], min: 0.1 }  // No sample material can meet this.
const whiting = recipe_of(["Whiting"], [1])

type Grams = Int where 10 <= it <= 50

fn lime(silica: Weight) -> Recipe { recipe_of(["Whiting", "Silica"], [100, silica], "Lime") }

fn report_on(recipe: Recipe, limits: [Limit], step: Weight = 0.1, bucket: Batch? = none) -> Text {
  batch = Batch { size: 100, step }
  asked = bucket.map(size => Bucket(sample_catalog(), recipe, limits, size))
  describe(recipe, "Cone 10", batch, assess(sample_catalog(), recipe, limits, batch), asked)
}

fn tiles_text(report: Str) -> Text { report.split_text("\n\n").list()[4] }
fn bucket_text(report: Str) -> Text { report.split_text("\n\n").list()[5] }

// The printed weights in each column of a section's table. A column of dashes has none.
fn columns_in(section: Str) -> List<List<Number>> {
  lines = section.lines()[2..].filter(line => not line.starts_with("#"))
  rows = lines.map(line => line.words().map(word => Number.read(word)))
  List.filled_by(rows[0].size - 1, column => rows.filter_map(row => row[column + 1]))
}

test "a whole report" {
  expect report_on(lime(60.08), [glass]) == """
    Lime at Cone 10: outside the limits

    Fluxes  CaO 1.000
    Others  SiO2 1.000

    Oxide  Found  Limit   Verdict
    SiO2   1.000  2 to 3  low

    Ingredient  Weight  Range, if nothing else changes
    Whiting        100  33.34 to 50
    Silica       60.08  120.2 to 180.2

    Batches of 100 in steps of 0.1 that pass, to try on a test tile:
    Tile       #1    #2    #3
    Whiting  45.4  45.4  45.4
    Silica   54.6  54.6  54.6
    #1: the closest found to the recipe
    #2: less Whiting
    #3: more Silica

    These limits say nothing about food safety. That takes laboratory tests of fired ware.

    """
}

test "a proportion that only just misses a limit isn't shown as meeting it" {
  expect report_on(lime(120.159999), [glass]).contains("1.999  2 to 3  low")
  expect report_on(lime(120.160001), [glass]).contains("2.000  2 to 3  ok")
  expect report_on(lime(180.240001), [glass]).contains("3.001  2 to 3  high")
  expect report_on(lime(120.17), [Limit { oxides: ["SiO2"], min: 2.0001 }])
    .contains("2.0002  2.0001 or more  ok")
}

test "a range is shown in full where rounding would mislead" {
  expect range_text(Range { least: 10.0001, most: 10.0002 }, 5) == "10.0001 to 10.0002"
  expect range_text(Range { least: 10.0001, most: 20 }, 10.001) == "10.0001 to 20"
  expect range_text(none, 1) == "none passes"
}

test "a range that's shown lies within the real one" (range: Range, present: Weight) {
  ends = range_text(range, present).words().filter_map(word => Number.read(word))
  expect ends.size == (if range.is_open_ended() { 1 } else { 2 })
  expect ends.is_sorted() and ends.all(end => range.least <= end <= range.most)
}

test "the report says why there's nothing to try" {
  expect report_on(lime(1), [magnesia]).contains("No mixture of these")
  expect report_on(lime(1), [glass], step: 25).contains("No batch of 100 in steps of 25 passes.")
}

test "a search that gave up doesn't tell the potter to stop looking" {
  batch = Batch { size: 100, step: 1 }
  unsure = Assessment { ..assess(sample_catalog(), whiting, [glass], batch), closest: :gave_up }
  expect describe(whiting, "Cone 10", batch, unsure)
    .contains("No batch of 100 in steps of 1 was found, though one may exist.")
}

table Ends | least: Bound | most: Bound? | is_to_blame: Bool {
  ban      | 0            | 0            | false
  at_least | 0.3          | none         | false
  sliver   | 0.3          | 0.300001     | false
  exact    | 0.3          | 0.3          | true
  trace    | 0.000001     | 0.000001     | true
}

test "a dead end blames the first limit with no width, unless it's a ban" (drawn: [Ends; 3]) {
  names: List<Text> = ["SiO2", "K2O+Na2O", "CaO"]
  limits = List.filled_by(3, at => Limit {
    oxides: names[at].split('+').map(oxide => copy oxide),
    min: drawn[at].least,
    max: drawn[at].most,
  })

  expected: Text = if drawn.find_where(ends => ends.is_to_blame) is some(at) {
    "The limit on {names[at]} has no width. Try moving its min and max apart."
  } else {
    "Try a larger batch or a finer step."
  }

  (closest, outcome) =
    each((Closest.too_coarse, "passes"), (Closest.gave_up, "was found, though one may exist"))
  batch = Batch { size: 100, step: 1 }
  stuck = Assessment { ..assess(sample_catalog(), whiting, limits, batch), closest }
  expect tiles_text(describe(whiting, "Cone 10", batch, stuck))
    == "No batch of 100 in steps of 1 {outcome}. {expected}"
}

test "an oxide's name can't put a control character in the advice" {
  expect not advice_on([Limit { oxides: ["Ca\u{1b}O"], min: 1, max: 1 }]).contains("\u{1b}")
}

test "neither a dead end nor a refusal speaks of food or safety" {
  recipe = recipe_of([], [])
  problems: List<Problem> = [
    :no_analysis(["Ash"]),
    :incomplete_analysis([Total { material: "Ash", millionths: 500_000 }]),
    :no_molecular_weight("PbO"),
    :no_flux,
    :no_limits,
  ]
  dead_ends = [report_on(lime(1), [magnesia]), report_on(lime(1), [glass], step: 25)]
  for text in problems.map(problem => describe_problem(recipe, "Cone 10", problem)) + dead_ends {
    rest = text.trim_suffix(caution).lower_ascii()
    expect not rest.contains("food") and not rest.contains("safe")
  }
}

test "only the caution speaks of food or safety" (silica: Weight) {
  text = report_on(lime(silica), [glass])
  rest = text.trim_suffix(caution).lower_ascii()
  expect not rest.contains("food") and not rest.contains("safe")
}

// Scaled to 100, the recipe is 34.78, 34.78, 21.74 and 8.70.
test "the tile that's called the closest isn't further off than an adjustment" {
  text = report_on(recipe_of(leach, [40, 40, 25, 10]), cone_10, step: 1)
  expect text.contains("#1: the closest found to the recipe")
  expect columns_in(tiles_text(text))[0] == [35, 35, 21, 9]
}

// The weight by which a tile differs from the recipe, when both are scaled to the same total.
fn weight_off(tile: [Number], grams: [Int]) -> Int {
  List
    .filled_by(tile.size, i => (tile[i].units * grams.sum() - grams[i] * tile.sum().units).abs())
    .sum()
}

test "no tile is closer to the recipe than the first, whatever the search found" (
  parts: [Grams; 4],
  search_gave_up: Bool,
) {
  grams = parts.map(part => Int(part))
  recipe = recipe_of(leach, grams.map(count => Weight.units(count * 1_000_000)))
  batch = Batch { size: 100, step: each(0.1, 1, 2) }
  var assessment = assess(sample_catalog(), recipe, cone_10, batch)
  if search_gave_up and not assessment.adjustments.is_empty() { assessment.closest = :gave_up }

  text = describe(recipe, "Cone 10", batch, assessment)
  tiles = columns_in(tiles_text(text))
  expect text.contains("#1: the closest found to the recipe")
  expect tiles.all(tile => tile.size == leach.size)
  expect tiles.all(tile => weight_off(tiles[0], grams) <= weight_off(tile, grams))
}

fn rework_report(offered: [Text], keep: [Text], change: fn(edit Rework)) -> Text {
  swap = Swap(recipe_of(["Kaolin", "Whiting"], [1.5, 1]), "kaolin", offered)
  batch = Batch { size: 100, step: 0.25 }
  var catalog = sample_catalog()
  catalog.add_material("Magnesia", Analysis { contents: [Content { oxide: "MgO", percent: 100 }] })
  var answer = rework.rework(catalog, swap, keep, [glass], batch)
  change(edit answer)
  describe_rework(swap, "Cone 10", batch, answer)
}

// No column has any MgO, so it gets no row.
test "a whole report of a rework, with every note" {
  text = rework_report(["Silica", "Magnesia"], ["Magnesia", "Whiting"], (edit answer) => {
    if edit answer.outcome is :found(found) { found.closer_may_exist = true }
  })

  expect text == """
    Test at Cone 10 without Kaolin: reworked

    Ingredient  Old  Swap  Rework
    Kaolin      1.5     -       -
    Whiting       1     1   40.00
    Silica        -   1.5   60.00
    Magnesia      -     0    0.00

    Oxide           Old    Swap  Rework
    CaO           1.000   1.000   1.000
    Al2O3         0.581   0.000   0.000
    SiO2          1.161   2.497   2.497
    Difference    0.000   1.917   1.917
    Limits      outside  within  within

    The rework is a batch of 100 in steps of 0.25. It may fire differently, so try it on a test tile.
    Kept: Whiting, Magnesia
    Nothing on offer supplies Al2O3.
    A closer batch may exist.

    These limits say nothing about food safety. That takes laboratory tests of fired ware.

    """
}

test "a search that gave up on a rework doesn't tell the potter to stop looking" {
  expect rework_report(["Silica"], [], (edit answer) => answer.outcome = :gave_up).contains(
    "\nNo batch of 100 in steps of 0.25 was found, though one may exist. Try a larger batch or a finer step.\n"
  )
}

test "a kept material's name can't put a control character in a note" {
  expect not rework_report(["Silica"], [], (edit answer) => answer.kept = ["G\u{1b}um"])
    .contains("\u{1b}")
}

fn with_section(text: Str, section: Str) -> Text {
  "{text.trim_suffix(caution)}{section}\n\n{caution}"
}

test "a bucket's section comes just before the caution, in its own step's places" {
  expect report_on(lime(60.08), [glass], bucket: Batch { size: 250, step: 0.25 })
    == with_section(report_on(lime(60.08), [glass]), """
      For a bucket of 250 in steps of 0.25:
      Tile         #1      #2      #3
      Whiting  113.50  113.50  113.50
      Silica   136.50  136.50  136.50
      """)
}

test "a bucket that wouldn't pass has no weights, and says why" {
  expect report_on(lime(60.08), [glass], bucket: Batch { size: 1000, step: 250 })
    == with_section(report_on(lime(60.08), [glass]), """
      For a bucket of 1000 in steps of 250:
      Tile     #1  #2  #3
      Whiting   -   -   -
      Silica    -   -   -
      #1, #2, #3: no weights, since they wouldn't pass after rounding. Try a larger bucket or a finer bucket step.
      """)
}

// A limit of 1 on the only flux is met by any weights that have some. It's the other that fails.
test "a bucket's advice is about the limit if it has no width" {
  limits = [glass, Limit { oxides: ["CaO"], min: 1, max: 1 }]
  recipe = recipe_of(["Whiting", "Silica"], [40, 60])
  expect report_on(recipe, limits, bucket: Batch { size: 1, step: 1 })
    .contains("rounding. The limit on CaO has no width. Try moving its min and max apart.\n")
}

test "a report with no tile gains no bucket" {
  expect report_on(lime(60.08), [magnesia], bucket: Batch { size: 500, step: 1 })
    == report_on(lime(60.08), [magnesia])
}

test "any bucket adds one section, and changes nothing else" (
  silica: Weight,
  step: Weight,
  count: u16,
) {
  size = step.units.checked_mul(Int(count)) else return
  if size == 0 { return }
  text = report_on(lime(silica), [glass], bucket: Batch { size: Weight.units(size), step })
  section = bucket_text(text)
  expect section.starts_with("For a bucket of ") and not section.contains("safe")
  expect text == with_section(report_on(lime(silica), [glass]), section)
}

test "a rework's bucket follows its notes, and has no row for the old material" {
  swap = Swap(recipe_of(["Kaolin", "Whiting"], [1.5, 1]), "Kaolin", ["Silica"])
  batch = Batch { size: 100, step: 1 }
  answer = rework.rework(sample_catalog(), swap, ["Whiting"], [glass], batch)
  (size, section) = each(
    (
      Batch { size: 2000, step: 10 },
      """
        For a bucket of 2000 in steps of 10:
        Ingredient  Rework
        Whiting        800
        Silica        1200
        """,
    ),
    (
      Batch { size: 20, step: 10 },
      """
        For a bucket of 20 in steps of 10:
        Ingredient  Rework
        Whiting          -
        Silica           -
        Rework: no weights, since they wouldn't pass after rounding. Try a larger bucket or a finer bucket step.
        """,
    ),
  )
  bucket = Bucket(sample_catalog(), swap.recipe, [glass], size)
  expect describe_rework(swap, "Cone 10", batch, answer, bucket)
    == with_section(describe_rework(swap, "Cone 10", batch, answer), section)
}

test "a bucket's search that stopped early says so, apart from those that are refused" {
  recipe = recipe_of(["Whiting", "Silica"], [1, 19])
  outcomes: List<Scaled> = [:gave_up, :found([0, 10]), :none_passes, :gave_up]
  bucket = Batch { size: 10, step: 1 }
  columns =
    List.filled_by(4, at => Column.of_scaled("#{at + 1}", outcomes[at], recipe.weights(), bucket))
  verdict = Verdict { findings: [] }
  expect bucket_section("Tile", recipe.materials(), columns, bucket, verdict) == """
    For a bucket of 10 in steps of 1:
    Tile     #1  #2  #3  #4
    Whiting   -   0   -   -
    Silica    -  10   -   -
    #3: no weights, since they wouldn't pass after rounding. Try a larger bucket or a finer bucket step.
    #1, #4: no weights, since the search stopped early, though a rounding that passes may exist. Try a larger bucket or a finer bucket step.
    #2: rounding gives Whiting 0, where its share is 0.5.

    """
}

type Pinch = Int where 1 <= it <= 30

// The closest tile to a failing recipe, and an adjustment, may leave something out on purpose.
test "no tile or bucket loses an ingredient to rounding without a word" (
  parts: [Grams; 4],
  pinch: Pinch,
) {
  materials = leach + ["Gum"]
  weights = parts.map(part => Weight.units(part * 1_000_000)) + [Weight.units(pinch * 100_000)]
  step: Weight = each(0.1, 1, 2)
  text = report_on(recipe_of(materials, weights), cone_10, step, Batch { size: 500, step: 10 })
  (tiles, bucket) = (tiles_text(text), bucket_text(text))
  is_under_a_step = weights[4].units * 100 < weights.sum().units / 1_000 * step.units / 1_000
  for at, tile in columns_in(tiles) {
    warning = "\n#{at + 1}: rounding gives Gum 0"
    if tile[4] != 0 {
      expect columns_in(bucket)[at].get(4) != 0 or bucket.contains(warning)
    } else if at > 0 or is_under_a_step or text.contains(": within the limits") {
      expect tiles.contains(warning)
    }
  }
}
