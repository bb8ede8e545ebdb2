// The tables of weights that both reports have, with their notes, and the bucket's section.
part of report

// `corner` is the heading over the materials.
fn weights_table(corner: Text, materials: [Text], columns: [Column]) -> Text {
  cells = columns.map(weight_cells)
  var rows: List<List<Text>> = [[corner] + columns.map(column => column.title)]
  for at, material in materials { rows.push([material] + cells.map(column => column[at])) }
  format_table(rows, [Align.left] + List.filled(columns.size, Align.right))
}

fn weight_cells(column: Column) -> List<Text> {
  step_places = column.step.map(step => places_in(step))
  column.entries.map(entry => {
    weight = entry?.weight else return "-"
    if step_places is some(places) { fixed(weight, places) } else { plain(weight) }
  })
}

fn rounding_notes(materials: [Text], columns: [Column]) -> Text {
  var text = ""
  for column in columns {
    step = column.step else continue
    for at, entry in column.entries {
      some(Entry { weight, missed: some(share) }) = entry else continue
      given = "{replace_control_chars(materials[at])} {fixed(weight, places_in(step))}"
      text.add("{column.title}: rounding gives {given}, where its share is {share}.\n")
    }
  }

  text
}

fn bucket_section(
  corner: Text,
  materials: [Text],
  columns: [Column],
  bucket: Batch,
  verdict: Verdict,
) -> Text {
  var text = "For a bucket of {size_text(bucket)}:\n{weights_table(corner, materials, columns)}"
  advice = advice_on(limits_in(verdict), "Try a larger bucket or a finer bucket step.")
  for reason in NoWeights.all {
    titles = columns.filter(column => column.no_weights == reason).map(column => column.title)
    if titles.is_empty() { continue }
    text.add("{titles.join(", ")}: no weights, since {reason_text(reason)}. {advice}\n")
  }

  text + rounding_notes(materials, columns)
}

table reason_text(reason: NoWeights) -> Str {
  :none_passes => "they wouldn't pass after rounding"
  :gave_up     => "the search stopped early, though a rounding that passes may exist"
}
