// The report on a recipe: its formula, its verdict, its ranges and the tiles to try.
part of report

pub fn describe(
  recipe: Recipe,
  firing: Str,
  batch: Batch,
  assessment: Assessment,
  bucket: Bucket? = none,
) -> Text {
  claim result.ends_with(caution)

  outcome: Str = if assessment.verdict.passes() {
    "within the limits"
  } else {
    "outside the limits"
  }

  tiles = tile_columns(recipe, batch, assessment)
  var sections: List<Text> = [
    headline(recipe, firing, outcome),
    formula_lines(assessment.formula),
    findings_table(assessment.verdict.findings),
    ranges_table(recipe, assessment.ranges),
    suggestions(recipe, batch, assessment, tiles),
  ]
  if bucket is some(asked) and not tiles.is_empty() {
    scaled = tiles.map(tile => tile.in_bucket(asked))
    sections.push(
      bucket_section("Tile", recipe.materials(), scaled, asked.batch, assessment.verdict)
    )
  }

  "{sections.join("\n")}\n{caution}"
}

fn formula_lines(terms: [Term]) -> Text {
  format_table([["Fluxes", list_terms(terms, true)], ["Others", list_terms(terms, false)]], [])
}

fn list_terms(terms: [Term], are_fluxes: Bool) -> Text {
  chosen = terms.filter(term => term.oxide.is_flux == are_fluxes)
  if chosen.is_empty() { return "none" }
  chosen.map(term => "{term.oxide.name} {term.proportion.to_fixed(3)}").join(", ")
}

fn findings_table(findings: [Finding]) -> Text {
  var rows: List<List<Text>> = [["Oxide", "Found", "Limit", "Verdict"]]
  for finding in findings {
    limit = finding.limit
    rows.push([
      limit.name(),
      found_text(finding),
      span(limit.min, limit.max),
      finding.standing.name,
    ])
  }

  format_table(rows, [:left, :right])
}

// Rounds a proportion so that it never seems to be on the wrong side of its limit.
fn found_text(finding: Finding) -> Text {
  limit = finding.limit
  top = limit.max else limit.min
  places = Places(max(3, max(places_in(limit.min), places_in(top))))
  nearest = finding.proportion.to_fixed(places)
  match finding.standing {
    :low if nearest == fixed(limit.min, places) => finding.proportion.to_fixed(places, :floor)
    :high if nearest == fixed(top, places) => finding.proportion.to_fixed(places, :ceiling)
    else => nearest
  }
}

fn ranges_table(recipe: Recipe, ranges: [Range?]) -> Text {
  var rows: List<List<Text>> = [["Ingredient", "Weight", "Range, if nothing else changes"]]
  for at, ingredient in recipe.ingredients {
    rows.push([
      ingredient.material,
      plain(ingredient.weight),
      range_text(ranges[at], ingredient.weight),
    ])
  }

  format_table(rows, [:left, :right])
}

fn range_text(permitted: Range?, present: Weight) -> Text {
  range = permitted else return "none passes"
  shown = rounded_inward(range, present)
  span(shown.least, if range.is_open_ended() { none } else { shown.most })
}

// The ends are left as they are if rounding would empty the range, or shut out the present weight.
fn rounded_inward(range: Range, present: Weight) -> Range {
  // Every weight that's shown passes, and a recipe that passes is never shown as out of range.
  claim range.least <= result.least and result.most <= range.most
  claim includes(result, present) == includes(range, present)

  least_unit = fourth_digit(range.least)
  least = (i128(range.least.units) + least_unit - 1) / least_unit * least_unit
  most = range.most.units - range.most.units % fourth_digit(range.most)
  loses_present = range.least <= present <= range.most and not (least <= present.units <= most)
  if least > most or loses_present { return range }
  Range { least: Weight.units(Int(least)), most: Weight.units(most) }
}

// What a weight's fourth significant digit is worth, in its smallest units.
fn fourth_digit(weight: Weight) -> Int { 10.pow(max("{weight.units}".size - 4, 0)) }

fn span(least: Number, most: Number?) -> Text {
  if most is some(end) { "{plain(least)} to {plain(end)}" } else { "{plain(least)} or more" }
}

fn tile_columns(recipe: Recipe, batch: Batch, assessment: Assessment) -> List<Column> {
  (tiles, source) = (assessment.tiles(recipe), recipe.weights())
  List.filled_by(tiles.size, at => Column.of_tile("#{at + 1}", tiles[at], source, batch))
}

fn suggestions(recipe: Recipe, batch: Batch, assessment: Assessment, tiles: [Column]) -> Text {
  match assessment.closest {
    :no_mixture if tiles.is_empty() => no_mixture_line
    :too_coarse if tiles.is_empty() => too_coarse_line(batch, assessment.verdict)
    :gave_up if tiles.is_empty() => gave_up_line(batch, assessment.verdict)
    else => tiles_section(recipe.materials(), batch, assessment.adjustments, tiles)
  }
}

fn tiles_section(
  materials: [Text],
  batch: Batch,
  adjustments: [Adjustment],
  tiles: [Column],
) -> Text {
  var captions: List<Text> = ["the closest found to the recipe"]
  for change in adjustments {
    captions.push("{change.direction} {materials[change.ingredient]}")
  }

  var text = "Batches of {size_text(batch)} that pass, to try on a test tile:\n"
  text.add(weights_table("Tile", materials, tiles))
  for at, tile in tiles {
    text.add("{tile.title}: {replace_control_chars(captions[at])}\n")
  }

  text + rounding_notes(materials, tiles)
}
