// glaze FOLDER FIRING [RECIPE...] [--replace OLD --with NEW] [--bucket WEIGHT]
import cli
import glaze { Recipe, assess, can_be_judged }
import io
import system
import glaze/batch { Batch, is_whole_steps }
import glaze/bucket { Bucket }
import glaze/catalog { Catalog, Weight }
import glaze/chemistry { Chemistry }
import glaze/limits { meets }
import glaze/names { is_blank_name }
import glaze/report
import glaze/rework { rework }
import glaze/studio { Files, Firing, Studio }
import glaze/swap { Swap }

// Judges glaze recipes against your limits for one firing. It can't tell what is food safe.
data Options {
  folder: cli.File,      // holds oxides.csv, materials.csv, recipes.csv and limits.csv
  firing: Text,          // as it's named in limits.csv
  recipes: List<Text>,   // which recipes to judge, if not all of them
  batch: Weight = 100,   // what suggested weights add up to
  step: Weight = 0.1,    // the smallest weight that your scale shows
  replaced: Text?,       // rework the recipes without this material
  offered: List<Text>,   // what to use instead, of which the first gets its weight
  kept: List<Text>,      // a material that keeps its share of a reworked batch
  bucket: Weight?,       // also scale each tile, or the rework, to this size
  bucket_step: Weight?,  // the smallest weight that the bucket's scale shows, if not --step
} where is_whole_steps(batch, step), "--batch must be a multiple of --step, and neither can be 0"

Options is cli.Cli {
  folder as "FOLDER",
  firing as "FIRING",
  recipes as "RECIPE",
  batch as "--batch WEIGHT",
  step as "--step WEIGHT",
  replaced as "--replace OLD",
  offered as "--with NEW",
  kept as "--keep MATERIAL",
  bucket as "--bucket WEIGHT",
  bucket_step as "--bucket-step WEIGHT"
}

// A run exits with the highest code of any of its recipes.
table Outcome    | exit_code: u8 {
  within_limits  | 0
  reworked       | 0
  outside_limits | 1
  no_rework      | 1
  bad_input      | 2
  no_verdict     | 3
}

data BadInput { message: Text }

fn check_rework_options(options: Options) {
  if options.replaced is none {
    if not options.offered.is_empty() { fail BadInput { message: "--with needs --replace" } }
    if not options.kept.is_empty() { fail BadInput { message: "--keep needs --replace" } }
    return
  }

  if options.offered.is_empty() { fail BadInput { message: "--replace needs --with" } }
  if options.offered.any(name => is_blank_name(name)) {
    fail BadInput { message: "--with can't be blank" }
  }

  // cli can refuse repeats of all options or of none, and a second --batch or --step is allowed.
  words = Env.args().map(word => "{word}")
  option_words = words[..words.find("--") else words.size]
  if option_words.count(word => word.cut('=').0 == "--replace") > 1 {
    fail BadInput { message: "--replace can only be given once" }
  }
}

fn choose_bucket(options: Options) -> Batch? {
  size = options.bucket else {
    if options.bucket_step is none { return none }
    fail BadInput { message: "--bucket-step needs --bucket" }
  }

  step = options.bucket_step else options.step
  if size == 0 { fail BadInput { message: "--bucket can't be 0" } }
  if step == 0 { fail BadInput { message: "--bucket-step can't be 0" } }
  if not is_whole_steps(size, step) {
    hint: Str = if options.bucket_step is none {
      ", which is --step unless you give it"
    } else {
      ""
    }

    fail BadInput { message: "--bucket must be a multiple of --bucket-step{hint}" }
  }

  Batch { size, step }
}

fn read_studio(folder: Path) -> Studio {
  Studio.read(Files {
    oxides: io.read_text("{folder}/oxides.csv"),
    materials: io.read_text("{folder}/materials.csv"),
    recipes: io.read_text("{folder}/recipes.csv"),
    limits: io.read_text("{folder}/limits.csv"),
  }) catch e {
    fail BadInput { message: "{e}" }
  }
}

fn choose_firing(studio: Studio, name: Str) -> Firing {
  studio.firing(name) else {
    known = studio.all_firings().map(firing => firing.name)
    hint = if known.is_empty() { "" } else { ", only for {known.join(", ")}" }
    fail BadInput { message: "limits.csv has no limits for {name}{hint}" }
  }
}

fn choose_recipes(studio: Studio, names: [Text]) -> List<Recipe> {
  recipes = if names.is_empty() {
    studio.all_recipes()
  } else {
    names.map(name => studio.recipe(name)
      else fail BadInput { message: "recipes.csv has no recipe called {name}" })
  }

  if recipes.is_empty() { fail BadInput { message: "recipes.csv has no recipes" } }
  recipes
}

fn check_recipe(
  catalog: Catalog,
  recipe: Recipe,
  firing: Firing,
  batch: Batch,
  bucket_size: Batch?,
) -> (Outcome, Text) {
  spec chemistry = Chemistry { catalog, materials: recipe.materials() }

  claim if not can_be_judged(chemistry, recipe.weights(), firing.limits) {
    result.0 == :no_verdict
  } else if meets(firing.limits, chemistry, recipe.weights()) {
    result.0 == :within_limits
  } else {
    result.0 == :outside_limits
  }

  claim result.0 == :no_verdict or result.1.ends_with(report.caution)

  assessment = assess(catalog, recipe, firing.limits, batch) catch problem {
    return (:no_verdict, report.describe_problem(recipe, firing.name, problem))
  }

  outcome: Outcome = if assessment.verdict.passes() { :within_limits } else { :outside_limits }
  bucket = bucket_for(catalog, recipe, firing, bucket_size)
  (outcome, report.describe(recipe, firing.name, batch, assessment, bucket))
}

fn bucket_for(catalog: Catalog, judged: Recipe, firing: Firing, size: Batch?) -> Bucket? {
  Bucket(catalog, judged, firing.limits, try size) catch _ { panic("the recipe got a verdict") }
}

// Finds every mistake in the request before any report is printed.
fn choose_swaps(studio: Studio, old_material: Str, options: Options) -> List<Swap> {
  recipes = if options.recipes.is_empty() {
    studio.all_recipes().filter(recipe => recipe.ingredient(old_material) is not none)
  } else {
    choose_recipes(studio, options.recipes)
  }

  if recipes.is_empty() { fail BadInput { message: "no recipe lists {old_material}" } }
  offered = options.offered.map(name => studio.material_name(name) else name)
  swaps = recipes.map(recipe => Swap(recipe, old_material, offered)) catch e {
    fail BadInput { message: "{e}" }
  }

  for name in options.kept {
    if swaps.all(swap => swap.recipe.ingredient(name) is none) {
      fail BadInput { message: "can't --keep {name}, because no swap lists it" }
    }
  }

  swaps
}

fn rework_recipe(
  catalog: Catalog,
  swap: Swap,
  keep: [Text],
  firing: Firing,
  batch: Batch,
  bucket_size: Batch?,
) -> (Outcome, Text) {
  claim result.0 == :no_verdict or result.1.ends_with(report.caution)

  answer = rework(catalog, swap, keep, firing.limits, batch) catch problem {
    return (:no_verdict, report.describe_swap_problem(swap, firing.name, problem))
  }

  outcome: Outcome = if answer.outcome is :found(_) { :reworked } else { :no_rework }
  bucket = bucket_for(catalog, swap.recipe, firing, bucket_size)
  (outcome, report.describe_rework(swap, firing.name, batch, answer, bucket))
}

// Prints each report as soon as it's ready, and returns the run's exit code.
fn print_reports<T>(subjects: [T], report_on: fn(T) -> (Outcome, Text)) -> u8 {
  var exit_code = Outcome.within_limits.exit_code
  for at, subject in subjects {
    (outcome, text) = report_on(subject)
    if at > 0 { Console.print("\n{"-".repeat(72)}\n") }
    Console.print(text.trim_end())
    exit_code = max(exit_code, outcome.exit_code)
  }

  exit_code
}

fn run(options: Options) -> u8 {
  check_rework_options(options)
  bucket = choose_bucket(options)
  studio = read_studio(options.folder.path())
  firing = choose_firing(studio, options.firing)
  batch = Batch { size: options.batch, step: options.step }
  if options.replaced is some(old_material) {
    swaps = choose_swaps(studio, old_material, options)
    print_reports(
      swaps,
      swap => rework_recipe(studio.catalog, swap, options.kept, firing, batch, bucket),
    )
  } else {
    recipes = choose_recipes(studio, options.recipes)
    print_reports(recipes, recipe => check_recipe(studio.catalog, recipe, firing, batch, bucket))
  }
}

fn main() -> u8 {
  options = cli.read<Options>("glaze") catch e { return cli.report(e) }
  run(options) catch e {
    io.report(Outcome.bad_input.exit_code, "glaze: {system.unquoted_line(e.message)}")
  }
}
