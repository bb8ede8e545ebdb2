// These tests run the real main on a simulated machine, which holds the example studio.
import server/scenarios { CommandResult, run_command, write_file }

const oxides: Str = embed "../examples/studio/oxides.csv"
const materials: Str = embed "../examples/studio/materials.csv"
const recipe_rows: Str = embed "../examples/studio/recipes.csv"
const limit_rows: Str = embed "../examples/studio/limits.csv"

fn with_tool(scene: fn()) {
  scenarios.run(
    main,
    autostart: false,
    files: [
      ("studio/oxides.csv", oxides),
      ("studio/materials.csv", materials),
      ("studio/recipes.csv", recipe_rows),
      ("studio/limits.csv", limit_rows),
    ],
    scene,
  )
}

fn ask(arguments: Str, firing: Str = "Cone 10", folder: Str = "studio") -> CommandResult {
  run_command("{folder} '{firing}' {arguments}")
}

fn refusal(message: Str) -> CommandResult {
  CommandResult { exit_code: 2, stderr: "glaze: {message}\n" }
}

// The exit code, and the first line of each report.
fn headlines(ran: CommandResult) -> (Int, List<Text>) {
  lines = ran.stdout.lines().filter(line => line.contains(" at Cone "))
  (ran.exit_code, lines.map(line => copy line))
}

fn reports_in(text: Str) -> List<Text> {
  text.split_text("\n{"-".repeat(72)}\n\n").map(one => copy one)
}

fn section(text: Str, at: Size) -> Text { text.split_text("\n\n").list()[at] }

// The cells that follow a label in one of the tables.
fn row(text: Str, label: Str) -> List<Text> {
  line = text.lines().first_where(line => line.starts_with("{label}  ")) else return []
  line[label.size..].words().map(word => copy word)
}

test "each firing has its own limits" with scenarios {
  with_tool(() => {
    expect headlines(ask("gloss", firing: "cone 6")) == (0, ["Gloss at Cone 6: within the limits"])
    expect headlines(ask("gloss", firing: "cone 10"))
      == (1, ["Gloss at Cone 10: outside the limits"])
  })
}

test "a recipe without a verdict doesn't stop the others" with scenarios {
  with_tool(() => {
    expect headlines(ask("ash clear"))
      == (
        3,
        [
          "Ash at Cone 10: no verdict, because there is no analysis of Wood Ash",
          "Clear at Cone 10: within the limits",
        ],
      )
    expect headlines(ask("")).1.size == 4
  })
}

test "suggestions follow --batch and --step" with scenarios {
  with_tool(() => {
    expect ask("clear --batch 5000 --step 5").stdout
      .contains("Feldspar  2000\nSilica    1500\nWhiting   1000\nKaolin     500\n")
  })
}

test "bad input prints no verdict at all" with scenarios {
  with_tool(() => {
    expect ask("", firing: "raku")
      == refusal("limits.csv has no limits for raku, only for Cone 6, Cone 10")
    expect ask("gloss blue", firing: "cone 6") == refusal("recipes.csv has no recipe called blue")
    expect ask("", firing: "raku", folder: "shed")
      == refusal("\"shed/oxides.csv\": no such file or folder")
    expect ask("--step 3", firing: "raku")
      == refusal("--batch must be a multiple of --step, and neither can be 0 (see --help)")

    write_file("studio/recipes.csv", "recipe,material,weight\n")
    expect ask("", firing: "cone 6") == refusal("recipes.csv has no recipes")
    write_file("studio/recipes.csv", "recipe,material,weight\nBlue,Silica,-1\n")
    expect ask("", firing: "cone 6") == refusal("recipes.csv, line 2: weight can't be negative")
  })
}

test "a limit isn't lost to a no-break space in its firing's name" with scenarios {
  with_tool(() => {
    write_file(
      "studio/limits.csv",
      "firing,oxide,min,max\nCone 10,CaO,,0.8\nCone\u{a0}10,SiO2,3,4\n",
    )
    expect headlines(ask("'new clear'")) == (1, ["New Clear at Cone 10: outside the limits"])
  })
}

fn incomplete_clear(totals: Str) -> CommandResult {
  reason = "an analysis must add up to between 95% and 105% with its LOI: {totals}"
  CommandResult { exit_code: 3, stdout: "Clear at Cone 10: no verdict, because {reason}\n" }
}

test "an ash of which only the iron is known stops just the recipes that list it" with scenarios {
  weight = each(50, 0)
  with_tool(() => {
    before = ask("'new clear'")
    write_file("studio/materials.csv", materials.replace(",,not analyzed yet", "0.5,,"))
    write_file("studio/recipes.csv", "{recipe_rows}Clear,Wood Ash,{weight}\n")
    expect ask("clear") == incomplete_clear("Wood Ash has 0.5%")
    expect ask("'new clear'") == before and before.exit_code == 1
  })
}

test "clays and carbonates need their LOI" with scenarios {
  with_tool(() => {
    without_loi = materials.lines().map(line => {
      var cells = line.split(',').list()
      _ = cells.remove(9)
      cells.join(",")
    })

    write_file("studio/materials.csv", without_loi.join("\n"))
    expect ask("clear") == incomplete_clear("Whiting has 56.1%, Kaolin has 84.6%")
  })
}

fn clear_with_silica(percent: Str, loi: Str) -> CommandResult {
  row = "Silica,{percent},,,,,,,,{loi},"
  write_file("studio/materials.csv", materials.replace("Silica,100,,,,,,,,,", row))
  ask("clear")
}

test "a total from 95 to 105 is used as written, and a millionth beyond isn't" with scenarios {
  with_tool(() => {
    before = ask("clear")
    lowest = clear_with_silica("95", "")
    expect lowest.exit_code == 0 and lowest.stdout.contains("SiO2 3.796")
    expect clear_with_silica("94.999999", "") == incomplete_clear("Silica has 94.999999%")
    expect clear_with_silica("100", "5") == before and before.exit_code == 0
    expect clear_with_silica("100", "5.000001") == incomplete_clear("Silica has 105.000001%")
  })
}

test "a mistyped percent prevents a verdict, but a missing analysis comes first" with scenarios {
  with_tool(() => {
    write_file("studio/materials.csv", materials.replace("68.5", "86.5"))
    expect ask("clear") == incomplete_clear("Feldspar has 117.2%")
    expect headlines(ask("ash"))
      == (3, ["Ash at Cone 10: no verdict, because there is no analysis of Wood Ash"])
  })
}

test "a missing space in a firing's name is a mistake, whichever is asked about" with scenarios {
  firing = each("Cone 10", "Cone 6", "Cone10")
  with_tool(() => {
    write_file("studio/limits.csv", with_last_firings("Cone10"))
    expect ask("'new clear'", firing)
      == refusal("limits.csv, line 8: Cone10 and Cone 10 differ only in spaces")
  })
}

test "a missing space in a recipe's name is a mistake, whichever is asked about" with scenarios {
  recipe = each("New Clear", "Clear")
  with_tool(() => {
    write_file("studio/recipes.csv", recipe_rows.replace("New Clear,Silica", "newclear,Silica"))
    expect ask("'{recipe}'")
      == refusal("recipes.csv, line 7: newclear and New Clear differ only in spaces")
  })
}

test "names that differ in a numeral, a plus sign or a point stay separate" with scenarios {
  with_tool(() => {
    renamed = recipe_rows.replace("New Clear", "Iron 15").replace("Clear", "Iron 1.5")
    write_file("studio/recipes.csv", renamed)
    write_file("studio/limits.csv", "{limit_rows}Cone 06,SiO2,1.5,2.5\nCone 6+,SiO2,2,3\n")
    expect headlines(ask("'iron 1.5' 'iron 15'"))
      == (1, ["Iron 1.5 at Cone 10: within the limits", "Iron 15 at Cone 10: outside the limits"])
    expect ask("", firing: "raku")
      == refusal("limits.csv has no limits for raku, only for Cone 6, Cone 10, Cone 06, Cone 6+")
  })
}

// New Clear fails just the limits on lines 8 and 9.
fn with_last_firings(name: Str) -> Text {
  limit_rows.replace("Cone 10,Al", "{name},Al").replace("Cone 10,Si", "{name},Si")
}

test "a control character in a name loses no limit and no ingredient" with scenarios {
  control = each("\u{1f}", "\u{0}", "\u{7f}", "\u{81}")
  with_tool(() => {
    before = ask("'New Clear'")
    write_file("studio/limits.csv", with_last_firings("Cone 10{control}"))
    expect ask("'New Clear'") == before and before.exit_code == 1

    write_file("studio/recipes.csv", "{recipe_rows}Clear{control},Boron Frit,40\n")
    ran = ask("Clear")
    expect ran.exit_code == 1
    expect row(ran.stdout, "Al2O3").join(" ") == "0.218 0.37 to 0.55 low"
    expect row(ran.stdout, "SiO2").join(" ") == "2.823 3 to 4 low"
  })
}

fn look_alikes(place: Str, later: Str, earlier: Str) -> CommandResult {
  refusal("{place}: {later} and {earlier} differ only in punctuation or symbols")
}

test "names that differ only in punctuation or symbols are a mistake" with scenarios {
  with_tool(() => {
    for name in ["Cone-10", "Cone 10.", "Cone 10\u{2800}"] {
      write_file("studio/limits.csv", with_last_firings(name))
      expect ask("'New Clear'") == look_alikes("limits.csv, line 8", name, "Cone 10")
    }

    write_file("studio/limits.csv", with_last_firings("Cone 9–10").replace("Cone 10", "Cone 9-10"))
    expect ask("'New Clear'", firing: "Cone 9-10")
      == look_alikes("limits.csv, line 8", "Cone 9–10", "Cone 9-10")

    renamed = recipe_rows.replace("\nClear", "\nVal's Clear")
    write_file("studio/limits.csv", limit_rows)
    write_file("studio/recipes.csv", "{renamed}Val’s Clear,Boron Frit,40\n")
    expect ask("\"Val's Clear\"")
      == look_alikes("recipes.csv, line 18", "Val’s Clear", "Val's Clear")
  })
}

// Adds a column of notes, with the same text on some lines.
fn with_notes(rows: Str, note: Str, lines: [Int]) -> Text {
  var text = ""
  for at, line in rows.lines() {
    cell: Str = if at == 0 { "notes" } else if lines.has(at + 1) { note } else { "" }
    text.add("{line},{cell}\n")
  }

  text
}

fn runs_on(place: Str) -> CommandResult {
  refusal("{place}: a cell runs over more than one line, perhaps from a ditto mark (\")")
}

test "a ditto mark for a firing is a mistake, however it's saved" with scenarios {
  with_tool(() => {
    write_file("studio/limits.csv", with_last_firings("\""))
    expect ask("'New Clear'") == runs_on("limits.csv, line 8")
    write_file("studio/limits.csv", with_last_firings("\"\"\"\""))
    expect ask("'New Clear'")
      == refusal("limits.csv, line 8: a firing's name needs a letter or a numeral, and \" has none")
  })
}

test "ditto marks that are typed in the notes swallow no row" with scenarios {
  with_tool(() => {
    write_file("studio/limits.csv", with_notes(limit_rows, "\"", [7, 8]))
    expect ask("Gloss") == runs_on("limits.csv, line 7")
    write_file("studio/limits.csv", limit_rows)
    write_file("studio/recipes.csv", with_notes(recipe_rows, "\"", [3, 4]))
    expect ask("Clear") == runs_on("recipes.csv, line 3")
  })
}

test "a saved ditto mark is still a note, and a material's note may be long" with scenarios {
  with_tool(() => {
    write_file("studio/limits.csv", with_notes(limit_rows, "\"\"\"\"", [7, 8]))
    write_file("studio/materials.csv", materials.replace("not analyzed yet", "\"ask\nJo\""))
    ran = ask("Gloss")
    expect ran.exit_code == 1 and row(ran.stdout, "Al2O3").join(" ") == "0.343 0.37 to 0.55 low"
  })
}

test "a blank --with is a mistake" with scenarios {
  offer = each("''", "' '", "\u{200b}", "Silica --with ''")
  with_tool(() => {
    expect ask("Clear --replace Feldspar --with {offer}") == refusal("--with can't be blank")
  })
}

test "the advice is about the limit if it has no width, and otherwise the batch" with scenarios {
  (most, advice) = each(
    ("0.3", "The limit on K2O+Na2O has no width. Try moving its min and max apart."),
    ("0.301", "Try a larger batch or a finer step."),
  )
  with_tool(() => {
    write_file("studio/limits.csv", "{limit_rows}Exact,ZnO,0,0\nExact,K2O+Na2O,0.3,{most}\n")
    ran = ask("clear --step 25", firing: "exact")
    expect ran.exit_code == 1
    expect ran.stdout.split_text("\n\n").get(4) == "No batch of 100 in steps of 25 passes. {advice}"
  })
}

const new_feldspar: Str = "--replace Feldspar --with 'New Feldspar'"

const clear_reworked: Str = """
  Clear at Cone 10 without Feldspar: reworked

  Ingredient    Old  Swap  Rework
  Feldspar       40     -       -
  Silica         30    30      21
  Whiting        20    20      20
  Kaolin         10    10      10
  New Feldspar    -    40      49

  Oxide          Old     Swap  Rework
  Na2O         0.074    0.077   0.090
  K2O          0.161    0.125   0.146
  MgO          0.001    0.001   0.001
  CaO          0.764    0.797   0.763
  Al2O3        0.390    0.361   0.391
  Fe2O3        0.003    0.004   0.004
  SiO2         3.891    4.217   3.884
  Difference   0.000    0.430   0.041
  Limits      within  outside  within

  The rework is a batch of 100 in steps of 1. It may fire differently, so try it on a test tile.

  These limits say nothing about food safety. That takes laboratory tests of fired ware.

  """

test "a glaze is reworked for a new feldspar" with scenarios {
  with_tool(() => {
    expect ask("Clear {new_feldspar} --step 1")
      == CommandResult { exit_code: 0, stdout: clear_reworked }

    fine = ask("Clear {new_feldspar}").stdout
    expect "0.034" <= row(fine, "Difference")[2] <= "0.039" and notes_in(fine).is_empty()
  })
}

test "every recipe that lists the old material is reworked" with scenarios {
  with_tool(() => {
    ran = ask("{new_feldspar} --step 1")
    [clear, gloss, ash] = reports_in(ran.stdout) else panic("three recipes list it")
    expect ran.exit_code == 3 and clear == clear_reworked
    expect ash
      == "Ash at Cone 10 without Feldspar: no verdict, because there is no analysis of Wood Ash\n"
    expect reworked(gloss, ["Boron Frit", "Wollastonite", "Kaolin", "Silica", "New Feldspar"])
      == "19 20 22 14 25"
    expect row(gloss, "Difference") == ["0.000", "0.177", "0.058"]
    expect row(gloss, "Limits") == ["outside", "outside", "within"]
  })
}

test "a colorant is kept on request, and gum always" with scenarios {
  with_tool(() => {
    write_file("studio/materials.csv", "{materials}Iron,,,,,,,,100,,\nGum,,,,,,,,,100,\n")
    write_file("studio/recipes.csv", "{recipe_rows}Clear,Iron,4\nClear,Gum,0.4\n")
    text = ask("Clear {new_feldspar} --step 1 --keep iron").stdout
    expect reworked(text, ["Iron", "Gum", "Silica", "Whiting"]) == "4 1 20 19"
    expect reworked(text, ["Kaolin", "New Feldspar", "Difference"]) is "9 47 0.048" | "10 46 0.050"
    expect notes_in(text)
      == ["Kept: Iron, Gum", "Rework: rounding gives Gum 1, where its share is 0.383."]
  })
}

test "a new material that's already listed has one row" with scenarios {
  with_tool(() => {
    ran = ask("Gloss --replace 'Boron Frit' --with Feldspar --step 1")
    expect ran.exit_code == 0 and ran.stdout.count("Feldspar") == 1
    expect row(ran.stdout, "Feldspar")[..2] == ["20", "40"]
    differences = row(ran.stdout, "Difference")
    expect differences[1] == "2.011" and "0.413" <= differences[2] <= "0.417"
    expect notes_in(ran.stdout) == ["Nothing on offer supplies B2O3."]
  })
}

test "a second new material joins last, at 0" with scenarios {
  with_tool(() => {
    text = ask("Clear {new_feldspar} --step 1 --with Wollastonite").stdout
    expect section(text, 1).lines().last() is some(line) and line.starts_with("Wollastonite")
    expect row(text, "Wollastonite")[..2] == ["-", "0"]
    expect "0.040" <= row(text, "Difference")[2] <= "0.045"
  })
}

test "kept weights that rule out every batch are blamed" with scenarios {
  with_tool(() => {
    ran = ask("Clear {new_feldspar} --step 1 --keep Silica")
    expect ran.exit_code == 1
    expect ran.stdout == """
      Clear at Cone 10 without Feldspar: no rework

      Ingredient    Old  Swap
      Feldspar       40     -
      Silica         30    30
      Whiting        20    20
      Kaolin         10    10
      New Feldspar    -    40

      Oxide          Old     Swap
      Na2O         0.074    0.077
      K2O          0.161    0.125
      MgO          0.001    0.001
      CaO          0.764    0.797
      Al2O3        0.390    0.361
      Fe2O3        0.003    0.004
      SiO2         3.891    4.217
      Difference   0.000    0.430
      Limits      within  outside

      No batch of 100 in steps of 1 passes with the kept weights.
      Kept: Silica

      These limits say nothing about food safety. That takes laboratory tests of fired ware.

      """
  })
}

fn reworked(text: Str, labels: [Str]) -> Text { labels.map(label => row(text, label)[2]).join(" ") }

// A rework's report has a headline, two tables, the sentence with its notes, and the caution.
fn notes_in(text: Str) -> List<Text> { section(text, 3).lines()[1..].map(line => copy line) }

test "a glaze that needs boron can't be reworked without it" with scenarios {
  with_tool(() => {
    ran = ask("Gloss --replace 'Boron Frit' --with Whiting --step 1", firing: "Cone 6")
    expect ran.exit_code == 1 and row(ran.stdout, "Difference") == ["0.000", "1.719"]
    expect section(ran.stdout, 0) == "Gloss at Cone 6 without Boron Frit: no rework"
    expect section(ran.stdout, 3) == """
      No mixture of these materials passes. Offer another by listing it with a weight of 0.
      Nothing on offer supplies B2O3.
      """
  })
}

test "a new material with no analysis prevents a verdict, even at 0" with scenarios {
  with_tool(() => {
    expect ask("Clear {new_feldspar} --step 1 --with 'Wood Ash'") == CommandResult {
      exit_code: 3,
      stdout: "Clear at Cone 10 without Feldspar: no verdict, because there is no analysis of Wood Ash\n",
    }
  })
}

test "no verdict outranks no rework, and a swap ignores a --keep that it lacks" with scenarios {
  with_tool(() => {
    expect headlines(
      ask("ash clear --replace kaolin --with silica --keep 'wood ash'", firing: "cone 6")
    )
      == (
        3,
        [
          "Ash at Cone 6 without Kaolin: no verdict, because there is no analysis of Wood Ash",
          "Clear at Cone 6 without Kaolin: no rework",
        ],
      )
  })
}

test "a rework's names are spelled as in the files" with scenarios {
  with_tool(() => {
    expect ask("clear --replace FELDSPAR --with 'new  feldspar' --step 1")
      == ask("Clear {new_feldspar} --step 1")
  })
}

test "a mistake in asking for a rework prints no report at all" with scenarios {
  again = each("--replace Feldspar", "--replace=Silica")
  with_tool(() => {
    expect ask("Clear 'New Clear' {new_feldspar} --step 1")
      == refusal("New Clear doesn't list Feldspar")
    expect ask("{new_feldspar} --step 1 --with feldspar")
      == refusal("Feldspar can't replace itself")
    expect ask("{new_feldspar} --step 1 --with 'new feldspar'")
      == refusal("New Feldspar is offered twice")
    for name in ["Feldspar", "Cobalt"] {
      expect ask("{new_feldspar} --step 1 --keep {name}")
        == refusal("can't --keep {name}, because no swap lists it")
    }

    expect ask("--replace Granite --with Silica") == refusal("no recipe lists Granite")
    expect ask("{new_feldspar} --step 1 {again}") == refusal("--replace can only be given once")
    for (given, missing) in [
      ("--replace", "--with"),
      ("--with", "--replace"),
      ("--keep", "--replace"),
    ] {
      expect ask("{given} Silica") == refusal("{given} needs {missing}")
    }
  })
}

// A bucket's section is the last before the caution.
fn bucket_in(text: Str) -> Text { section(text, text.count("\n\n") - 1) }

// The weights in a bucket's last column.
fn bucket_weights(text: Str) -> Text {
  bucket_in(text).lines()[2..].map(line => copy line.cut_last(' ').1 else "").join(" ")
}

test "a rework is scaled to a bucket" with scenarios {
  with_tool(() => {
    ending = """
      For a bucket of 5000 in steps of 1:
      Ingredient    Rework
      Silica          1050
      Whiting         1000
      Kaolin           500
      New Feldspar    2450

      {report.caution}
      """
    expect ask("Clear {new_feldspar} --step 1 --bucket 5000")
      == CommandResult { exit_code: 0, stdout: clear_reworked.replace(report.caution, ending) }
    expect bucket_weights(
      ask("Clear {new_feldspar} --step 1 --bucket 4540 --bucket-step 10").stdout
    ) == "950 910 450 2230"
  })
}

test "each tile is scaled to a bucket, under its own number" with scenarios {
  with_tool(() => {
    ran = ask("Gloss --bucket 750 --bucket-step 1")
    expect ran.exit_code == 1 and ran.stdout.ends_with("""
      #4: less Wollastonite
      #5: more Kaolin

      For a bucket of 750 in steps of 1:
      Tile           #1   #2   #3   #4   #5
      Feldspar      151  195  157  155  147
      Boron Frit    150  139  122  154  147
      Wollastonite  140  139  157  133  146
      Kaolin        159  139  157  154  164
      Silica        150  138  157  154  146

      These limits say nothing about food safety. That takes laboratory tests of fired ware.

      """)
  })
}

// This passes, but only just.
const fired_rows: Str =
  "Fired,New Feldspar,41\nFired,Silica,27.1\nFired,Whiting,20.7\nFired,Kaolin,11.2\n"

test "a bucket's step is the batch's, unless it's given" with scenarios {
  with_tool(() => {
    write_file("studio/recipes.csv", "{recipe_rows}{fired_rows}")
    fine = ask("Fired --bucket 2500").stdout
    expect bucket_in(fine).starts_with("For a bucket of 2500 in steps of 0.1:\n")
    expect bucket_weights(fine) == "1025.0 677.5 517.5 280.0"

    // Silica and Whiting tie for the one step that's left over.
    expect bucket_weights(ask("Fired --bucket 7500 --bucket-step 5").stdout) == "3075 2035 1550 840"
  })
}

test "a bucket may be smaller than the batch" with scenarios {
  with_tool(() => {
    ran = ask("Clear --bucket 12 --bucket-step 0.25")
    expect ran.exit_code == 0 and row(bucket_in(ran.stdout), "Tile") == ["#1"]
    expect bucket_weights(ran.stdout) == "4.75 3.50 2.50 1.25"
  })
}

test "every rework gets its own bucket" with scenarios {
  with_tool(() => {
    ran = ask("{new_feldspar} --step 1 --bucket 2500 --bucket-step 10")
    [clear, gloss, ash] = reports_in(ran.stdout) else panic("three recipes list it")
    expect ran.exit_code == 3
    expect bucket_weights(clear) == "530 500 250 1220"
    expect bucket_weights(gloss) == "480 500 550 350 620"
    expect ash == ask("Ash {new_feldspar} --step 1").stdout
  })
}

test "a bucket changes nothing where there's no tile or no rework" with scenarios {
  (arguments, firing) =
    each(("Clear", "Cone 6"), ("Clear {new_feldspar} --step 1 --keep Silica", "Cone 10"))
  with_tool(() => {
    before = ask(arguments, firing)
    expect before.exit_code == 1 and ask("{arguments} --bucket 5000", firing) == before
  })
}

test "only a tile that every rounding would spoil gets no bucket" with scenarios {
  with_tool(() => {
    ran = ask("Gloss --bucket 100 --bucket-step 10")
    expect ran.exit_code == 1 and bucket_in(ran.stdout).starts_with("""
      For a bucket of 100 in steps of 10:
      Tile          #1  #2  #3  #4  #5
      Feldspar       -  30  30  20  20
      Boron Frit     -  10  10  30  20
      Wollastonite   -  20  20  10  20
      Kaolin         -  20  20  20  30
      Silica         -  20  20  20  10
      #1: no weights, since they wouldn't pass after rounding. Try a larger bucket or a finer bucket step.
      #2: rounding gives Feldspar 30, where its share is 26.
      #2: rounding gives Boron Frit 10, where its share is 18.5.
      #3: rounding gives Feldspar 30, where its share is 21.
      """)
  })
}

test "a bucket that fails as it's plainly rounded is rounded another way" with scenarios {
  with_tool(() => {
    in_tens = "--bucket 5000 --bucket-step 10"
    gloss = bucket_in(ask("Gloss {in_tens}").stdout)
    rows =
      ["Feldspar", "Boron Frit", "Wollastonite", "Kaolin", "Silica"].map(name => row(gloss, name))
    expect rows.all(cells => cells.size == 5 and not cells[1..].has("-"))
    expect rows.map(cells => cells[3]) == ["1030", "1030", "890", "1030", "1020"]

    write_file(
      "studio/recipes.csv",
      """
        {recipe_rows}{fired_rows}Satin,Feldspar,20
        Satin,Boron Frit,20
        Satin,Wollastonite,18.7
        Satin,Kaolin,21.3
        Satin,Silica,20
        """,
    )
    expect bucket_weights(ask("Satin {in_tens}").stdout) == "1000 1000 930 1070 1000"
    expect bucket_in(ask("Fired {in_tens}").stdout) == """
      For a bucket of 5000 in steps of 10:
      Tile          #1
      New Feldspar   -
      Silica         -
      Whiting        -
      Kaolin         -
      #1: no weights, since they wouldn't pass after rounding. Try a larger bucket or a finer bucket step.
      """
  })
}

test "a bucket that wouldn't pass doesn't change the exit code" with scenarios {
  with_tool(() => {
    too_coarse = "Clear --bucket 10 --bucket-step 10"
    for ran in [ask(too_coarse), ask("{too_coarse} {new_feldspar} --step 1")] {
      expect ran.exit_code == 0 and row(bucket_in(ran.stdout), "Silica") == ["-"]
    }
  })
}

test "a mistake in asking for a bucket prints no report at all" with scenarios {
  with_tool(() => {
    expect ask("--bucket-step 5") == refusal("--bucket-step needs --bucket")
    expect ask("--bucket 0") == refusal("--bucket can't be 0")
    expect ask("--bucket 5000 --bucket-step 0") == refusal("--bucket-step can't be 0")

    uneven = "--bucket must be a multiple of --bucket-step"
    expect ask("--bucket 5002 --bucket-step 5") == refusal(uneven)
    expect ask("--bucket 250.5 --step 1") == refusal("{uneven}, which is --step unless you give it")
  })
}

fn add_red_iron() {
  write_file("studio/materials.csv", "{materials}Red Iron,,,,,,,,95,5,\n")
  write_file("studio/recipes.csv", "{recipe_rows}Clear,Red Iron,0.2\n")
}

test "a tile that rounding leaves without its colorant says so" with scenarios {
  with_tool(() => {
    add_red_iron()
    ran = ask("Clear --step 1")
    expect ran.exit_code == 0 and section(ran.stdout, 4) == """
      Batches of 100 in steps of 1 that pass, to try on a test tile:
      Tile      #1
      Feldspar  40
      Silica    30
      Whiting   20
      Kaolin    10
      Red Iron   0
      #1: the closest found to the recipe
      #1: rounding gives Red Iron 0, where its share is 0.2.
      """
    expect not ask("Clear").stdout.contains("rounding")
  })
}

test "a kept colorant that rounding drops or multiplies is named" with scenarios {
  keeping = "Clear {new_feldspar} --keep 'Red Iron'"
  with_tool(() => {
    add_red_iron()
    dropped = ask("{keeping} --bucket 2000 --bucket-step 10")
    expect dropped.exit_code == 0 and bucket_in(dropped.stdout) == """
      For a bucket of 2000 in steps of 10:
      Ingredient    Rework
      Silica           430
      Whiting          400
      Kaolin           200
      Red Iron           0
      New Feldspar     970
      Rework: rounding gives Red Iron 0, where its share is 4.
      """

    multiplied = ask("{keeping} --step 1 --bucket 5000")
    expect multiplied.exit_code == 0
      and notes_in(multiplied.stdout)
        == ["Kept: Red Iron", "Rework: rounding gives Red Iron 1, where its share is 0.2."]
    bucket = bucket_in(multiplied.stdout)
    expect row(bucket, "Red Iron") == ["50"] and not bucket.contains("rounding")
  })
}
