// Writes assessments and reworks for the potter to read.
pub module

import decimal
import printf { replace_control_chars }
import unicode { Align, format_table }
import ./batch { Batch }
import ./bucket { Bucket }
import ./catalog { Number, Oxide, Weight }
import ./column { Column, Entry, NoWeights }
import ./formula { Places, Problem, Term }
import ./glaze { Adjustment, Assessment, Recipe, Tile }
import ./leeway { Range, includes }
import ./limits { Finding, Limit, Verdict }
import ./rework { Profile, Rework }
import ./swap { Swap }

pub const caution: Str =
  "These limits say nothing about food safety. That takes laboratory tests of fired ware.\n"

pub fn describe(
  recipe: Recipe,
  firing: Str,
  batch: Batch,
  assessment: Assessment,
  bucket: Bucket? = none,
) -> Text {
  claim result.ends_with(caution)

  outcome: Str = if assessment.verdict.passes() {
    "within the limits"
  } else {
    "outside the limits"
  }

  tiles = tile_columns(recipe, batch, assessment)
  var sections: List<Text> = [
    headline(recipe, firing, outcome),
    formula_lines(assessment.formula),
    findings_table(assessment.verdict.findings),
    ranges_table(recipe, assessment.ranges),
    suggestions(recipe, batch, assessment, tiles),
  ]
  if bucket is some(asked) and not tiles.is_empty() {
    scaled = tiles.map(tile => tile.in_bucket(asked))
    sections.push(
      bucket_section("Tile", recipe.materials(), scaled, asked.batch, assessment.verdict)
    )
  }

  "{sections.join("\n")}\n{caution}"
}

pub fn describe_problem(recipe: Recipe, firing: Str, problem: Problem) -> Text {
  headline(recipe, firing, "no verdict, because {problem}")
}

fn headline(recipe: Recipe, firing: Str, outcome: Str) -> Text {
  replace_control_chars("{recipe.name} at {firing}: {outcome}") + "\n"
}

fn formula_lines(terms: [Term]) -> Text {
  format_table([["Fluxes", list_terms(terms, true)], ["Others", list_terms(terms, false)]], [])
}

fn list_terms(terms: [Term], are_fluxes: Bool) -> Text {
  chosen = terms.filter(term => term.oxide.is_flux == are_fluxes)
  if chosen.is_empty() { return "none" }
  chosen.map(term => "{term.oxide.name} {term.proportion.to_fixed(3)}").join(", ")
}

fn findings_table(findings: [Finding]) -> Text {
  var rows: List<List<Text>> = [["Oxide", "Found", "Limit", "Verdict"]]
  for finding in findings {
    limit = finding.limit
    rows.push([
      limit.name(),
      found_text(finding),
      span(limit.min, limit.max),
      finding.standing.name,
    ])
  }

  format_table(rows, [:left, :right])
}

// Rounds a proportion so that it never seems to be on the wrong side of its limit.
fn found_text(finding: Finding) -> Text {
  limit = finding.limit
  top = limit.max else limit.min
  places = Places(max(3, max(places_in(limit.min), places_in(top))))
  nearest = finding.proportion.to_fixed(places)
  match finding.standing {
    :low if nearest == fixed(limit.min, places) => finding.proportion.to_fixed(places, :floor)
    :high if nearest == fixed(top, places) => finding.proportion.to_fixed(places, :ceiling)
    else => nearest
  }
}

fn ranges_table(recipe: Recipe, ranges: [Range?]) -> Text {
  var rows: List<List<Text>> = [["Ingredient", "Weight", "Range, if nothing else changes"]]
  for at, ingredient in recipe.ingredients {
    rows.push([
      ingredient.material,
      plain(ingredient.weight),
      range_text(ranges[at], ingredient.weight),
    ])
  }

  format_table(rows, [:left, :right])
}

fn range_text(permitted: Range?, present: Weight) -> Text {
  range = permitted else return "none passes"
  shown = rounded_inward(range, present)
  span(shown.least, if range.is_open_ended() { none } else { shown.most })
}

// The ends are left as they are if rounding would empty the range, or shut out the present weight.
fn rounded_inward(range: Range, present: Weight) -> Range {
  // Every weight that's shown passes, and a recipe that passes is never shown as out of range.
  claim range.least <= result.least and result.most <= range.most
  claim includes(result, present) == includes(range, present)

  least_unit = fourth_digit(range.least)
  least = (i128(range.least.units) + least_unit - 1) / least_unit * least_unit
  most = range.most.units - range.most.units % fourth_digit(range.most)
  loses_present = range.least <= present <= range.most and not (least <= present.units <= most)
  if least > most or loses_present { return range }
  Range { least: Weight.units(Int(least)), most: Weight.units(most) }
}

// What a weight's fourth significant digit is worth, in its smallest units.
fn fourth_digit(weight: Weight) -> Int { 10.pow(max("{weight.units}".size - 4, 0)) }

fn tile_columns(recipe: Recipe, batch: Batch, assessment: Assessment) -> List<Column> {
  (tiles, source) = (assessment.tiles(recipe), recipe.weights())
  List.filled_by(tiles.size, at => Column.of_tile("#{at + 1}", tiles[at], source, batch))
}

fn suggestions(recipe: Recipe, batch: Batch, assessment: Assessment, tiles: [Column]) -> Text {
  match assessment.closest {
    :no_mixture if tiles.is_empty() => no_mixture_line
    :too_coarse if tiles.is_empty() => too_coarse_line(batch, assessment.verdict)
    :gave_up if tiles.is_empty() => gave_up_line(batch, assessment.verdict)
    else => tiles_section(recipe.materials(), batch, assessment.adjustments, tiles)
  }
}

fn size_text(batch: Batch) -> Text { "{plain(batch.size)} in steps of {plain(batch.step)}" }

const no_mixture_line: Text =
  "No mixture of these materials passes. Offer another by listing it with a weight of 0.\n"

fn too_coarse_line(batch: Batch, verdict: Verdict) -> Text {
  "No batch of {size_text(batch)} passes. {advice_on(limits_in(verdict))}\n"
}

fn gave_up_line(batch: Batch, verdict: Verdict) -> Text {
  advice = advice_on(limits_in(verdict))
  "No batch of {size_text(batch)} was found, though one may exist. {advice}\n"
}

fn limits_in(verdict: Verdict) -> List<Limit> { verdict.findings.map(finding => finding.limit) }

// A weighed batch of any size almost never meets a limit with no width. A ban is different, since
// leaving a material out meets it exactly.
fn advice_on(limits: [Limit], usual: Str = "Try a larger batch or a finer step.") -> Text {
  exact = limits.first_where(limit => limit.min > 0 and limit.max == limit.min) else return usual
  name = replace_control_chars(exact.name())
  "The limit on {name} has no width. Try moving its min and max apart."
}

fn tiles_section(
  materials: [Text],
  batch: Batch,
  adjustments: [Adjustment],
  tiles: [Column],
) -> Text {
  var captions: List<Text> = ["the closest found to the recipe"]
  for change in adjustments {
    captions.push("{change.direction} {materials[change.ingredient]}")
  }

  var text = "Batches of {size_text(batch)} that pass, to try on a test tile:\n"
  text.add(weights_table("Tile", materials, tiles))
  for at, tile in tiles {
    text.add("{tile.title}: {replace_control_chars(captions[at])}\n")
  }

  text + rounding_notes(materials, tiles)
}

pub fn describe_rework(
  swap: Swap,
  firing: Str,
  batch: Batch,
  rework: Rework,
  bucket: Bucket? = none,
) -> Text {
  claim result.ends_with(caution)

  outcome: Str = if rework.outcome is :found(_) { "reworked" } else { "no rework" }
  materials = swap.recipe.materials()
  reworked = rework_columns(swap, batch, rework)
  var sections: List<Text> = [
    headline(swap.original, "{firing} without {swap.replaced}", outcome),
    ingredients_table(swap, reworked),
    oxides_table(rework),
    batch_sentence(batch, rework) + notes(rework) + rounding_notes(materials, reworked),
  ]
  if bucket is some(asked) and rework.outcome is :found(found) {
    scaled = reworked.map(column => column.in_bucket(asked))
    sections.push(
      bucket_section("Ingredient", materials, scaled, asked.batch, found.profile.verdict)
    )
  }

  "{sections.join("\n")}\n{caution}"
}

pub fn describe_swap_problem(swap: Swap, firing: Str, problem: Problem) -> Text {
  describe_problem(swap.original, "{firing} without {swap.replaced}", problem)
}

const old_title: Text = "Old"
const swap_title: Text = "Swap"
const rework_title: Text = "Rework"

// There's one column if there's a rework, and otherwise none.
fn rework_columns(swap: Swap, batch: Batch, rework: Rework) -> List<Column> {
  :found(found) = rework.outcome else return []
  tile = Tile { weights: found.weights, origin: :searched }
  [Column.of_tile(rework_title, tile, swap.recipe.weights(), batch)]
}

fn ingredients_table(swap: Swap, reworked: [Column]) -> Text {
  (before, after) = (swap.original.materials(), swap.recipe.materials())
  rows = Set.of(before + after).keys()
  given = [
    Column.of_recipe(old_title, swap.original.weights()).in_rows(before, rows),
    Column.of_recipe(swap_title, swap.recipe.weights()).in_rows(after, rows),
  ]
  weights_table("Ingredient", rows, given + reworked.map(column => column.in_rows(after, rows)))
}

fn oxides_table(rework: Rework) -> Text {
  var columns: List<Profile> = [rework.original, rework.swapped]
  if rework.outcome is :found(found) { columns.push(found.profile) }

  titles = [old_title, swap_title, rework_title]
  var rows: List<List<Text>> = [["Oxide"] + titles[..columns.size]]
  for oxide in rework.oxides {
    if columns.all(column => not column.has(oxide)) { continue }
    rows.push([oxide.name] + columns.map(column => proportion_text(column.formula, oxide)))
  }

  rows.push(["Difference"] + columns.map(column => column.difference.to_fixed(3)))
  rows.push(["Limits"] + columns.map(column => standing_text(column.verdict)))
  format_table(rows, [:left, :right, :right, :right])
}

fn proportion_text(terms: [Term], oxide: Oxide) -> Text {
  found = terms.first_where(term => term.oxide == oxide) else return "0.000"
  found.proportion.to_fixed(3)
}

fn standing_text(verdict: Verdict) -> Text {
  if verdict.passes() { "within" } else { "outside" }
}

fn batch_sentence(batch: Batch, rework: Rework) -> Text {
  size = size_text(batch)
  match rework.outcome {
    :found(_) =>
      "The rework is a batch of {size}. It may fire differently, so try it on a test tile.\n"
    :kept_weights => "No batch of {size} passes with the kept weights.\n"
    :no_mixture => no_mixture_line
    :too_coarse => too_coarse_line(batch, rework.swapped.verdict)
    :gave_up => gave_up_line(batch, rework.swapped.verdict)
  }
}

fn notes(rework: Rework) -> Text {
  var lines = List<Text>()
  if not rework.kept.is_empty() { lines.push("Kept: {rework.kept.join(", ")}") }
  if not rework.unsupplied.is_empty() {
    lines.push("Nothing on offer supplies {rework.unsupplied.map(oxide => oxide.name).join(", ")}.")
  }

  if rework.outcome is :found(found) and found.closer_may_exist {
    lines.push("A closer batch may exist.")
  }

  lines.map(line => replace_control_chars(line) + "\n").join("")
}

// `corner` is the heading over the materials.
fn weights_table(corner: Text, materials: [Text], columns: [Column]) -> Text {
  cells = columns.map(weight_cells)
  var rows: List<List<Text>> = [[corner] + columns.map(column => column.title)]
  for at, material in materials { rows.push([material] + cells.map(column => column[at])) }
  format_table(rows, [Align.left] + List.filled(columns.size, Align.right))
}

fn weight_cells(column: Column) -> List<Text> {
  step_places = column.step.map(step => places_in(step))
  column.entries.map(entry => {
    weight = entry?.weight else return "-"
    if step_places is some(places) { fixed(weight, places) } else { plain(weight) }
  })
}

fn rounding_notes(materials: [Text], columns: [Column]) -> Text {
  var text = ""
  for column in columns {
    step = column.step else continue
    for at, entry in column.entries {
      some(Entry { weight, missed: some(share) }) = entry else continue
      given = "{replace_control_chars(materials[at])} {fixed(weight, places_in(step))}"
      text.add("{column.title}: rounding gives {given}, where its share is {share}.\n")
    }
  }

  text
}

fn bucket_section(
  corner: Text,
  materials: [Text],
  columns: [Column],
  bucket: Batch,
  verdict: Verdict,
) -> Text {
  var text = "For a bucket of {size_text(bucket)}:\n{weights_table(corner, materials, columns)}"
  advice = advice_on(limits_in(verdict), "Try a larger bucket or a finer bucket step.")
  for reason in NoWeights.all {
    titles = columns.filter(column => column.no_weights == reason).map(column => column.title)
    if titles.is_empty() { continue }
    text.add("{titles.join(", ")}: no weights, since {reason_text(reason)}. {advice}\n")
  }

  text + rounding_notes(materials, columns)
}

table reason_text(reason: NoWeights) -> Str {
  :none_passes => "they wouldn't pass after rounding"
  :gave_up     => "the search stopped early, though a rounding that passes may exist"
}

fn span(least: Number, most: Number?) -> Text {
  if most is some(end) { "{plain(least)} to {plain(end)}" } else { "{plain(least)} or more" }
}

fn plain(number: Number) -> Text { number.text().without_trailing_zeros() }

fn places_in(number: Number) -> Int { (plain(number).cut('.').1 else "").size }

// Pads a number with zeros, and never rounds it.
fn fixed(number: Number, places: Int) -> Text {
  units = decimal.read(number.text(), places) else panic("the number has no more places than that")
  decimal.text(units, places)
}
