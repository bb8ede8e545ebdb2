// The report of a rework, which sets it beside the old recipe and the swap.
part of report

pub fn describe_rework(
  swap: Swap,
  firing: Str,
  batch: Batch,
  rework: Rework,
  bucket: Bucket? = none,
) -> Text {
  claim result.ends_with(caution)

  outcome: Str = if rework.outcome is :found(_) { "reworked" } else { "no rework" }
  materials = swap.recipe.materials()
  reworked = rework_columns(swap, batch, rework)
  var sections: List<Text> = [
    headline(swap.original, "{firing} without {swap.replaced}", outcome),
    ingredients_table(swap, reworked),
    oxides_table(rework),
    batch_sentence(batch, rework) + notes(rework) + rounding_notes(materials, reworked),
  ]
  if bucket is some(asked) and rework.outcome is :found(found) {
    scaled = reworked.map(column => column.in_bucket(asked))
    sections.push(
      bucket_section("Ingredient", materials, scaled, asked.batch, found.profile.verdict)
    )
  }

  "{sections.join("\n")}\n{caution}"
}

pub fn describe_swap_problem(swap: Swap, firing: Str, problem: Problem) -> Text {
  describe_problem(swap.original, "{firing} without {swap.replaced}", problem)
}

const old_title: Text = "Old"
const swap_title: Text = "Swap"
const rework_title: Text = "Rework"

// There's one column if there's a rework, and otherwise none.
fn rework_columns(swap: Swap, batch: Batch, rework: Rework) -> List<Column> {
  :found(found) = rework.outcome else return []
  tile = Tile { weights: found.weights, origin: :searched }
  [Column.of_tile(rework_title, tile, swap.recipe.weights(), batch)]
}

fn ingredients_table(swap: Swap, reworked: [Column]) -> Text {
  (before, after) = (swap.original.materials(), swap.recipe.materials())
  rows = Set.of(before + after).keys()
  given = [
    Column.of_recipe(old_title, swap.original.weights()).in_rows(before, rows),
    Column.of_recipe(swap_title, swap.recipe.weights()).in_rows(after, rows),
  ]
  weights_table("Ingredient", rows, given + reworked.map(column => column.in_rows(after, rows)))
}

fn oxides_table(rework: Rework) -> Text {
  var columns: List<Profile> = [rework.original, rework.swapped]
  if rework.outcome is :found(found) { columns.push(found.profile) }

  titles = [old_title, swap_title, rework_title]
  var rows: List<List<Text>> = [["Oxide"] + titles[..columns.size]]
  for oxide in rework.oxides {
    if columns.all(column => not column.has(oxide)) { continue }
    rows.push([oxide.name] + columns.map(column => proportion_text(column.formula, oxide)))
  }

  rows.push(["Difference"] + columns.map(column => column.difference.to_fixed(3)))
  rows.push(["Limits"] + columns.map(column => standing_text(column.verdict)))
  format_table(rows, [:left, :right, :right, :right])
}

fn proportion_text(terms: [Term], oxide: Oxide) -> Text {
  found = terms.first_where(term => term.oxide == oxide) else return "0.000"
  found.proportion.to_fixed(3)
}

fn standing_text(verdict: Verdict) -> Text {
  if verdict.passes() { "within" } else { "outside" }
}

fn batch_sentence(batch: Batch, rework: Rework) -> Text {
  size = size_text(batch)
  match rework.outcome {
    :found(_) =>
      "The rework is a batch of {size}. It may fire differently, so try it on a test tile.\n"
    :kept_weights => "No batch of {size} passes with the kept weights.\n"
    :no_mixture => no_mixture_line
    :too_coarse => too_coarse_line(batch, rework.swapped.verdict)
    :gave_up => gave_up_line(batch, rework.swapped.verdict)
  }
}

fn notes(rework: Rework) -> Text {
  var lines = List<Text>()
  if not rework.kept.is_empty() { lines.push("Kept: {rework.kept.join(", ")}") }
  if not rework.unsupplied.is_empty() {
    lines.push("Nothing on offer supplies {rework.unsupplied.map(oxide => oxide.name).join(", ")}.")
  }

  if rework.outcome is :found(found) and found.closer_may_exist {
    lines.push("A closer batch may exist.")
  }

  lines.map(line => replace_control_chars(line) + "\n").join("")
}
