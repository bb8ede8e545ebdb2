// Scales a tile or a rework to another size, for a scale with another step.
pub module

import ./batch { Batch, scaled_steps }
import ./catalog { Catalog, Weight }
import ./formula { Blend, Problem }
import ./glaze { Recipe }
import ./limits { Judge, Limit }

// A bucket of one recipe's materials, and the limits that it has to meet.
pub type Bucket { pub readonly batch: Batch, judge: Judge }

// For a rework, pass its swap's recipe. Only the recipe's materials matter, and not their weights.
pub fn Bucket.new(catalog: Catalog, recipe: Recipe, limits: [Limit], batch: Batch) -> Bucket
    fails Problem {
  Bucket { batch, judge: Judge(catalog, Blend(catalog, recipe.materials()), limits) }
}

// Returns none if the rounded weights don't pass. A tile tends to lie just inside a limit, so a
// coarse step often takes it outside.
pub fn Bucket.scale(self, tile: [Weight]) -> List<Weight>? {
  require tile.any(weight => weight > 0)

  @batch.weigh(@judge, scaled_steps(tile, @batch))
}
