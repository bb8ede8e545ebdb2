// Writes assessments and reworks for the potter to read.
pub module

import decimal
import printf { replace_control_chars }
import unicode { Align, format_table }
import ./batch { Batch }
import ./bucket { Bucket, Scaled }
import ./catalog { Number, Oxide, Weight }
import ./formula { Places, Problem, Term }
import ./glaze { Adjustment, Assessment, Recipe, Tile }
import ./leeway { Range, includes }
import ./limits { Finding, Limit, Verdict }
import ./rework { Profile, Rework }
import ./rounding { Origin, missed_share }
import ./swap { Swap }

pub const caution: Str =
  "These limits say nothing about food safety. That takes laboratory tests of fired ware.\n"

pub fn describe(
  recipe: Recipe,
  firing: Str,
  batch: Batch,
  assessment: Assessment,
  bucket: Bucket? = none,
) -> Text {
  claim result.ends_with(caution)

  outcome: Str = if assessment.verdict.passes() {
    "within the limits"
  } else {
    "outside the limits"
  }

  tiles = assessment.tiles(recipe)
  var sections: List<Text> = [
    headline(recipe, firing, outcome),
    formula_lines(assessment.formula),
    findings_table(assessment.verdict.findings),
    ranges_table(recipe, assessment.ranges),
    suggestions(recipe, batch, assessment, tiles),
  ]
  if bucket is some(asked) and not tiles.is_empty() {
    columns = List.filled_by(tiles.size, at => BucketColumn {
      title: "#{at + 1}",
      tile: tiles[at].weights,
      scaled: asked.scale(tiles[at].weights),
    })

    sections.push(bucket_section("Tile", recipe, asked.batch, columns, assessment.verdict))
  }

  "{sections.join("\n")}\n{caution}"
}

pub fn describe_problem(recipe: Recipe, firing: Str, problem: Problem) -> Text {
  headline(recipe, firing, "no verdict, because {problem}")
}

fn headline(recipe: Recipe, firing: Str, outcome: Str) -> Text {
  replace_control_chars("{recipe.name} at {firing}: {outcome}") + "\n"
}

fn formula_lines(terms: [Term]) -> Text {
  format_table([["Fluxes", list_terms(terms, true)], ["Others", list_terms(terms, false)]], [])
}

fn list_terms(terms: [Term], are_fluxes: Bool) -> Text {
  chosen = terms.filter(term => term.oxide.is_flux == are_fluxes)
  if chosen.is_empty() { return "none" }
  chosen.map(term => "{term.oxide.name} {term.proportion.to_fixed(3)}").join(", ")
}

fn findings_table(findings: [Finding]) -> Text {
  var rows: List<List<Text>> = [["Oxide", "Found", "Limit", "Verdict"]]
  for finding in findings {
    limit = finding.limit
    rows.push([
      limit.name(),
      found_text(finding),
      span(limit.min, limit.max),
      finding.standing.name,
    ])
  }

  format_table(rows, [:left, :right])
}

// Rounds a proportion so that it never seems to be on the wrong side of its limit.
fn found_text(finding: Finding) -> Text {
  limit = finding.limit
  top = limit.max else limit.min
  places = Places(max(3, max(places_in(limit.min), places_in(top))))
  nearest = finding.proportion.to_fixed(places)
  match finding.standing {
    :low if nearest == fixed(limit.min, places) => finding.proportion.to_fixed(places, :floor)
    :high if nearest == fixed(top, places) => finding.proportion.to_fixed(places, :ceiling)
    else => nearest
  }
}

fn ranges_table(recipe: Recipe, ranges: [Range?]) -> Text {
  var rows: List<List<Text>> = [["Ingredient", "Weight", "Range, if nothing else changes"]]
  for at, ingredient in recipe.ingredients {
    rows.push([
      ingredient.material,
      plain(ingredient.weight),
      range_text(ranges[at], ingredient.weight),
    ])
  }

  format_table(rows, [:left, :right])
}

fn range_text(permitted: Range?, present: Weight) -> Text {
  range = permitted else return "none passes"
  shown = rounded_inward(range, present)
  span(shown.least, if range.is_open_ended() { none } else { shown.most })
}

// The ends are left as they are if rounding would empty the range, or shut out the present weight.
fn rounded_inward(range: Range, present: Weight) -> Range {
  // Every weight that's shown passes, and a recipe that passes is never shown as out of range.
  claim range.least <= result.least and result.most <= range.most
  claim includes(result, present) == includes(range, present)

  least_unit = fourth_digit(range.least)
  least = (i128(range.least.units) + least_unit - 1) / least_unit * least_unit
  most = range.most.units - range.most.units % fourth_digit(range.most)
  loses_present = range.least <= present <= range.most and not (least <= present.units <= most)
  if least > most or loses_present { return range }
  Range { least: Weight.units(Int(least)), most: Weight.units(most) }
}

// What a weight's fourth significant digit is worth, in its smallest units.
fn fourth_digit(weight: Weight) -> Int { 10.pow(max("{weight.units}".size - 4, 0)) }

fn suggestions(recipe: Recipe, batch: Batch, assessment: Assessment, tiles: [Tile]) -> Text {
  match assessment.closest {
    :no_mixture if tiles.is_empty() => no_mixture_line
    :too_coarse if tiles.is_empty() => too_coarse_line(batch, assessment.verdict)
    :gave_up if tiles.is_empty() => gave_up_line(batch, assessment.verdict)
    else => tiles_section(recipe, batch, assessment.adjustments, tiles)
  }
}

fn size_text(batch: Batch) -> Text { "{plain(batch.size)} in steps of {plain(batch.step)}" }

const no_mixture_line: Text =
  "No mixture of these materials passes. Offer another by listing it with a weight of 0.\n"

fn too_coarse_line(batch: Batch, verdict: Verdict) -> Text {
  "No batch of {size_text(batch)} passes. {advice_on(limits_in(verdict))}\n"
}

fn gave_up_line(batch: Batch, verdict: Verdict) -> Text {
  advice = advice_on(limits_in(verdict))
  "No batch of {size_text(batch)} was found, though one may exist. {advice}\n"
}

fn limits_in(verdict: Verdict) -> List<Limit> { verdict.findings.map(finding => finding.limit) }

// A weighed batch of any size almost never meets a limit with no width. A ban is different, since
// leaving a material out meets it exactly.
fn advice_on(limits: [Limit], usual: Str = "Try a larger batch or a finer step.") -> Text {
  exact = limits.first_where(limit => limit.min > 0 and limit.max == limit.min) else return usual
  name = replace_control_chars(exact.name())
  "The limit on {name} has no width. Try moving its min and max apart."
}

fn tiles_section(recipe: Recipe, batch: Batch, adjustments: [Adjustment], tiles: [Tile]) -> Text {
  places = places_in(batch.step)
  var rows: List<List<Text>> = [["Tile"] + List.filled_by(tiles.size, at => "#{at + 1}")]
  for at, ingredient in recipe.ingredients {
    rows.push([ingredient.material] + tiles.map(tile => fixed(tile.weights[at], places)))
  }

  var text = "Batches of {size_text(batch)} that pass, to try on a test tile:\n"
  text.add(format_table(rows, [Align.left] + List.filled(tiles.size, Align.right)))
  var captions: List<Text> = ["the closest found to the recipe"]
  for change in adjustments {
    captions.push("{change.direction} {recipe.ingredients[change.ingredient].material}")
  }

  for at, caption in captions { text.add("#{at + 1}: {replace_control_chars(caption)}\n") }
  source = recipe.weights()
  for at, tile in tiles {
    text.add(rounding_notes("#{at + 1}", recipe, source, tile.weights, batch, tile.origin))
  }

  text
}

// Compares a column of the recipe's materials with its shares of the `source` weights.
fn rounding_notes(
  title: Str,
  recipe: Recipe,
  source: [Weight],
  weights: [Weight],
  batch: Batch,
  origin: Origin,
) -> Text {
  var text = ""
  for at, ingredient in recipe.ingredients {
    share = missed_share(source, at, weights[at], batch, origin) else continue
    given =
      "{replace_control_chars(ingredient.material)} {fixed(weights[at], places_in(batch.step))}"
    text.add("{title}: rounding gives {given}, where its share is {share}.\n")
  }

  text
}

pub fn describe_rework(
  swap: Swap,
  firing: Str,
  batch: Batch,
  rework: Rework,
  bucket: Bucket? = none,
) -> Text {
  claim result.ends_with(caution)

  outcome: Str = if rework.outcome is :found(_) { "reworked" } else { "no rework" }
  var sections: List<Text> = [
    headline(swap.original, "{firing} without {swap.replaced}", outcome),
    weights_table(swap, batch, rework),
    oxides_table(rework),
    batch_sentence(batch, rework) + notes(rework) + rework_rounding(swap.recipe, batch, rework),
  ]
  if bucket is some(asked) and rework.outcome is :found(found) {
    column = BucketColumn {
      title: "Rework",
      tile: found.weights,
      scaled: asked.scale(found.weights),
    }

    sections.push(
      bucket_section("Ingredient", swap.recipe, asked.batch, [column], found.profile.verdict)
    )
  }

  "{sections.join("\n")}\n{caution}"
}

pub fn describe_swap_problem(swap: Swap, firing: Str, problem: Problem) -> Text {
  describe_problem(swap.original, "{firing} without {swap.replaced}", problem)
}

const column_titles: List<Text> = ["Old", "Swap", "Rework"]

fn weights_table(swap: Swap, batch: Batch, rework: Rework) -> Text {
  var columns: List<Map<Text, Text>> = [weight_cells(swap.original), weight_cells(swap.recipe)]
  if rework.outcome is :found(found) {
    var cells = Map<Text, Text>()
    for at, material in swap.recipe.materials() {
      cells[material] = fixed(found.weights[at], places_in(batch.step))
    }

    columns.push(cells)
  }

  var rows: List<List<Text>> = [["Ingredient"] + column_titles[..columns.size]]
  for material in Set.of(swap.original.materials() + swap.recipe.materials()) {
    rows.push([material] + columns.map(cells => cells.get(material) else "-"))
  }

  format_table(rows, [:left, :right, :right, :right])
}

fn weight_cells(recipe: Recipe) -> Map<Text, Text> {
  Map.of(recipe.ingredients, ingredient => (ingredient.material, plain(ingredient.weight)))
}

fn oxides_table(rework: Rework) -> Text {
  var columns: List<Profile> = [rework.original, rework.swapped]
  if rework.outcome is :found(found) { columns.push(found.profile) }

  var rows: List<List<Text>> = [["Oxide"] + column_titles[..columns.size]]
  for oxide in rework.oxides {
    if columns.all(column => not column.has(oxide)) { continue }
    rows.push([oxide.name] + columns.map(column => proportion_text(column.formula, oxide)))
  }

  rows.push(["Difference"] + columns.map(column => column.difference.to_fixed(3)))
  rows.push(["Limits"] + columns.map(column => standing_text(column.verdict)))
  format_table(rows, [:left, :right, :right, :right])
}

fn proportion_text(terms: [Term], oxide: Oxide) -> Text {
  found = terms.first_where(term => term.oxide == oxide) else return "0.000"
  found.proportion.to_fixed(3)
}

fn standing_text(verdict: Verdict) -> Text {
  if verdict.passes() { "within" } else { "outside" }
}

fn batch_sentence(batch: Batch, rework: Rework) -> Text {
  size = size_text(batch)
  match rework.outcome {
    :found(_) =>
      "The rework is a batch of {size}. It may fire differently, so try it on a test tile.\n"
    :kept_weights => "No batch of {size} passes with the kept weights.\n"
    :no_mixture => no_mixture_line
    :too_coarse => too_coarse_line(batch, rework.swapped.verdict)
    :gave_up => gave_up_line(batch, rework.swapped.verdict)
  }
}

fn notes(rework: Rework) -> Text {
  var lines = List<Text>()
  if not rework.kept.is_empty() { lines.push("Kept: {rework.kept.join(", ")}") }
  if not rework.unsupplied.is_empty() {
    lines.push("Nothing on offer supplies {rework.unsupplied.map(oxide => oxide.name).join(", ")}.")
  }

  if rework.outcome is :found(found) and found.closer_may_exist {
    lines.push("A closer batch may exist.")
  }

  lines.map(line => replace_control_chars(line) + "\n").join("")
}

fn rework_rounding(swap: Recipe, batch: Batch, rework: Rework) -> Text {
  :found(found) = rework.outcome else return ""
  rounding_notes("Rework", swap, swap.weights(), found.weights, batch, :searched)
}

data BucketColumn { title: Text, tile: List<Weight>, scaled: Scaled }

fn bucket_section(
  corner: Text,
  recipe: Recipe,
  bucket: Batch,
  columns: [BucketColumn],
  verdict: Verdict,
) -> Text {
  places = places_in(bucket.step)
  var rows: List<List<Text>> = [[corner] + columns.map(column => column.title)]
  for at, ingredient in recipe.ingredients {
    cells = columns.map(column => if column.scaled is :found(weights) {
      fixed(weights[at], places)
    } else {
      "-"
    })

    rows.push([ingredient.material] + cells)
  }

  weights = format_table(rows, [Align.left] + List.filled(columns.size, Align.right))
  var text = "For a bucket of {size_text(bucket)}:\n{weights}{left_out_notes(columns, verdict)}"
  for column in columns {
    :found(scaled) = column.scaled else continue
    text.add(rounding_notes(column.title, recipe, column.tile, scaled, bucket, :scaled))
  }

  text
}

const reasons_for_no_weights: List<(Scaled, Text)> = [
  (:none_passes, "they wouldn't pass after rounding"),
  (:gave_up, "the search stopped early, though a rounding that passes may exist"),
]

fn left_out_notes(columns: [BucketColumn], verdict: Verdict) -> Text {
  advice = advice_on(limits_in(verdict), "Try a larger bucket or a finer bucket step.")
  var text = ""
  for (outcome, reason) in reasons_for_no_weights {
    titles = columns.filter(column => column.scaled == outcome).map(column => column.title)
    if not titles.is_empty() {
      text.add("{titles.join(", ")}: no weights, since {reason}. {advice}\n")
    }
  }

  text
}

fn span(least: Number, most: Number?) -> Text {
  if most is some(end) { "{plain(least)} to {plain(end)}" } else { "{plain(least)} or more" }
}

fn plain(number: Number) -> Text { number.text().without_trailing_zeros() }

fn places_in(number: Number) -> Int { (plain(number).cut('.').1 else "").size }

// Pads a number with zeros, and never rounds it.
fn fixed(number: Number, places: Int) -> Text {
  units = decimal.read(number.text(), places) else panic("the number has no more places than that")
  decimal.text(units, places)
}
