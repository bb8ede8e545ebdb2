// Works out what each column of weights in a report holds. The report module only words it.
import ./batch { Batch }
import ./bucket { Bucket, Scaled }
import ./catalog { Weight }
import ./glaze { Tile }
import ./rounding { Share, missed_share }

// A weight, with its exact share if rounding has taken it far from that.
pub data Entry { weight: Weight, missed: Share? = none }

// Why a bucket's column has no weights, as in `Scaled`.
pub type NoWeights = none_passes | gave_up

pub data Column {
  title: Text,
  entries: List<Entry?>,  // One for each row of the table.
  step: Weight? = none,   // A recipe's own weights aren't in steps.
  no_weights: NoWeights? = none,
}

pub fn Column.of_recipe(title: Str, weights: [Weight]) -> Column {
  Column { title, entries: weights.map(weight => some(Entry { weight })) }
}

// `source` has the weights that the tile was made from.
pub fn Column.of_tile(title: Str, tile: Tile, source: [Weight], batch: Batch) -> Column {
  var entries = List<Entry?>()
  for at, weight in tile.weights {
    entries.push(Entry { weight, missed: missed_share(source, at, weight, batch, tile.origin) })
  }

  Column { title, entries, step: batch.step }
}

pub fn Column.of_scaled(title: Str, scaled: Scaled, source: [Weight], bucket: Batch) -> Column {
  match scaled {
    :found(weights) => Column.of_tile(title, Tile { weights, origin: :scaled }, source, bucket)
    :none_passes => Column.blank(title, source.size, :none_passes)
    :gave_up => Column.blank(title, source.size, :gave_up)
  }
}

fn Column.blank(title: Str, rows: Size, reason: NoWeights) -> Column {
  Column { title, entries: List.filled(rows, none), no_weights: reason }
}

// This may search for a rounding that passes.
pub fn Column.in_bucket(self, bucket: Bucket) -> Column {
  weights = @entries.filter_map(entry => entry?.weight)
  Column.of_scaled(@title, bucket.scale(weights), weights, bucket.batch)
}

// Lines up a column of some materials, none of them repeated, with the rows of a longer table.
pub fn Column.in_rows(self, materials: [Text], rows: [Text]) -> Column {
  var positions = Map<Text, Int>()
  for at, material in materials { positions[material] = at }
  Column { ..self, entries: rows.map(row => @entries[try positions.get(row)]) }
}
