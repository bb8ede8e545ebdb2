// The tests in this folder run the real main on a simulated machine, which holds the example
// studio. This file has what they share, and the tests of asking for a verdict.
import server/scenarios { CommandResult, run_command, write_file }

const oxides: Str = embed "../examples/studio/oxides.csv"
pub const materials: Str = embed "../examples/studio/materials.csv"
pub const recipe_rows: Str = embed "../examples/studio/recipes.csv"
pub const limit_rows: Str = embed "../examples/studio/limits.csv"

pub fn with_tool(scene: fn()) {
  scenarios.run(
    main,
    autostart: false,
    files: [
      ("studio/oxides.csv", oxides),
      ("studio/materials.csv", materials),
      ("studio/recipes.csv", recipe_rows),
      ("studio/limits.csv", limit_rows),
    ],
    scene,
  )
}

// Adds Red Iron to the materials, and some rows that use it to the recipes.
pub fn add_red_iron(rows: Str) {
  write_file("studio/materials.csv", "{materials}Red Iron,,,,,,,,95,5,\n")
  write_file("studio/recipes.csv", "{recipe_rows}{rows}\n")
}

pub fn ask(arguments: Str, firing: Str = "Cone 10", folder: Str = "studio") -> CommandResult {
  run_command("{folder} '{firing}' {arguments}")
}

pub fn refusal(message: Str) -> CommandResult {
  CommandResult { exit_code: 2, stderr: "glaze: {message}\n" }
}

// The exit code, and the first line of each report.
pub fn headlines(ran: CommandResult) -> (Int, List<Text>) {
  lines = ran.stdout.lines().filter(line => line.contains(" at Cone "))
  (ran.exit_code, lines.map(line => copy line))
}

pub fn reports_in(text: Str) -> List<Text> {
  text.split_text("\n{"-".repeat(72)}\n\n").map(one => copy one)
}

pub fn section(text: Str, at: Size) -> Text { text.split_text("\n\n").list()[at] }

// The cells that follow a label in one of the tables.
pub fn row(text: Str, label: Str) -> List<Text> {
  line = text.lines().first_where(line => line.starts_with("{label}  ")) else return []
  line[label.size..].words().map(word => copy word)
}

fn first_tile(text: Str) -> Text {
  rows = section(text, 4).lines()[2..].filter(line => not line.starts_with("#"))
  rows.filter_map(line => line.words().first_where(word => word[0].is_digit())).join(" ")
}

test "each firing has its own limits" with scenarios {
  with_tool(() => {
    expect headlines(ask("gloss", firing: "cone 6")) == (0, ["Gloss at Cone 6: within the limits"])
    expect headlines(ask("gloss", firing: "cone 10"))
      == (1, ["Gloss at Cone 10: outside the limits"])
  })
}

test "a recipe without a verdict doesn't stop the others" with scenarios {
  with_tool(() => {
    expect headlines(ask("ash clear"))
      == (
        3,
        [
          "Ash at Cone 10: no verdict, because there is no analysis of Wood Ash",
          "Clear at Cone 10: within the limits",
        ],
      )
    expect headlines(ask("")).1.size == 4
  })
}

test "suggestions follow --batch and --step" with scenarios {
  with_tool(() => {
    expect ask("clear --batch 5000 --step 5").stdout
      .contains("Feldspar  2000\nSilica    1500\nWhiting   1000\nKaolin     500\n")
  })
}

test "the last --batch and the last --step are the ones that count" with scenarios {
  with_tool(() => {
    ran = ask("Clear --batch 200 --batch 500 --step 1 --step 5")
    expect ran == ask("Clear --batch 500 --step 5") and first_tile(ran.stdout) == "200 150 100 50"
  })
}

test "a banned frit's weight is shared among the rest of a celadon" with scenarios {
  (silica, tile) = each((22, "1.2 40.0 27.5 20.0 11.3 0.0"), (26, "1.1 43.2 29.9 19.1 6.7 0.0"))
  with_tool(() => {
    write_file("studio/limits.csv", "{limit_rows}Cone 10,B2O3,,0\n")
    add_red_iron("""
      Celadon,Red Iron,1
      Celadon,Feldspar,32
      Celadon,Silica,{silica}
      Celadon,Whiting,16
      Celadon,Kaolin,{31 - silica}
      Celadon,Boron Frit,20
      """)
    expect first_tile(ask("Celadon").stdout) == tile
  })
}

test "a tile that rounding leaves without its colorant says so" with scenarios {
  with_tool(() => {
    add_red_iron("Clear,Red Iron,0.2")
    ran = ask("Clear --step 1")
    expect ran.exit_code == 0 and section(ran.stdout, 4) == """
      Batches of 100 in steps of 1 that pass, to try on a test tile:
      Tile      #1
      Feldspar  40
      Silica    30
      Whiting   20
      Kaolin    10
      Red Iron   0
      #1: the closest found to the recipe
      #1: rounding gives Red Iron 0, where its share is 0.2.
      """
    expect not ask("Clear").stdout.contains("rounding")
  })
}

test "an adjustment that rounds away over a step of a colorant says so" with scenarios {
  with_tool(() => {
    write_file("studio/limits.csv", "{limit_rows}Glassy,SiO2,3,4\n")
    add_red_iron("Lime,Whiting,88.8\nLime,Silica,10\nLime,Red Iron,1.2")
    ran = ask("Lime --step 1", firing: "Glassy")
    expect ran.exit_code == 1 and section(ran.stdout, 4) == """
      Batches of 100 in steps of 1 that pass, to try on a test tile:
      Tile      #1  #2  #3
      Whiting   35  33  35
      Silica    64  60  65
      Red Iron   1   7   0
      #1: the closest found to the recipe
      #2: less Whiting
      #3: more Silica
      #1: rounding gives Red Iron 1, where its share is 1.2.
      #3: rounding gives Red Iron 0, where its share is 1.2.
      """
  })
}

test "the advice is about the limit if it has no width, and otherwise the batch" with scenarios {
  (most, advice) = each(
    ("0.3", "The limit on K2O+Na2O has no width. Try moving its min and max apart."),
    ("0.301", "Try a larger batch or a finer step."),
  )
  with_tool(() => {
    write_file("studio/limits.csv", "{limit_rows}Exact,ZnO,0,0\nExact,K2O+Na2O,0.3,{most}\n")
    ran = ask("clear --step 25", firing: "exact")
    expect ran.exit_code == 1
    expect ran.stdout.split_text("\n\n").get(4) == "No batch of 100 in steps of 25 passes. {advice}"
  })
}

test "with no limits, no other firing is named, and a bad option comes first" with scenarios {
  with_tool(() => {
    write_file("studio/limits.csv", "firing,oxide,min,max\n")
    expect ask("Clear") == refusal("limits.csv has no limits for Cone 10")
    expect ask("Clear --bucket 0") == refusal("--bucket can't be 0")
    expect ask("Clear --bucket 0 --keep Silica") == refusal("--keep needs --replace")
  })
}

test "bad input prints no verdict at all" with scenarios {
  with_tool(() => {
    expect ask("", firing: "raku")
      == refusal("limits.csv has no limits for raku, only for Cone 6, Cone 10")
    expect ask("gloss blue", firing: "cone 6") == refusal("recipes.csv has no recipe called blue")
    expect ask("", firing: "raku", folder: "shed")
      == refusal("\"shed/oxides.csv\": no such file or folder")
    expect ask("--step 3", firing: "raku")
      == refusal("--batch must be a multiple of --step, and neither can be 0 (see --help)")

    write_file("studio/recipes.csv", "recipe,material,weight\n")
    expect ask("", firing: "cone 6") == refusal("recipes.csv has no recipes")
    write_file("studio/recipes.csv", "recipe,material,weight\nBlue,Silica,-1\n")
    expect ask("", firing: "cone 6") == refusal("recipes.csv, line 2: weight can't be negative")
  })
}
