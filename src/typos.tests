// Runs the command on files with slips in their names, and with ditto marks.
import server/scenarios { CommandResult, write_file }
import ./main { ask, headlines, limit_rows, materials, recipe_rows, refusal, row, with_tool }

// New Clear fails just the limits on lines 8 and 9.
fn with_last_firings(name: Str) -> Text {
  limit_rows.replace("Cone 10,Al", "{name},Al").replace("Cone 10,Si", "{name},Si")
}

// Adds a column of notes, with the same text on some lines.
fn with_notes(rows: Str, note: Str, lines: [Int]) -> Text {
  var text = ""
  for at, line in rows.lines() {
    cell: Str = if at == 0 { "notes" } else if lines.has(at + 1) { note } else { "" }
    text.add("{line},{cell}\n")
  }

  text
}

fn look_alikes(place: Str, later: Str, earlier: Str) -> CommandResult {
  refusal("{place}: {later} and {earlier} differ only in punctuation or symbols")
}

fn runs_on(place: Str) -> CommandResult {
  refusal("{place}: a cell runs over more than one line, perhaps from a ditto mark (\")")
}

test "a limit isn't lost to a no-break space in its firing's name" with scenarios {
  with_tool(() => {
    write_file(
      "studio/limits.csv",
      "firing,oxide,min,max\nCone 10,CaO,,0.8\nCone\u{a0}10,SiO2,3,4\n",
    )
    expect headlines(ask("'new clear'")) == (1, ["New Clear at Cone 10: outside the limits"])
  })
}

test "a control character in a name loses no limit and no ingredient" with scenarios {
  control = each("\u{1f}", "\u{0}", "\u{7f}", "\u{81}")
  with_tool(() => {
    before = ask("'New Clear'")
    write_file("studio/limits.csv", with_last_firings("Cone 10{control}"))
    expect ask("'New Clear'") == before and before.exit_code == 1

    write_file("studio/recipes.csv", "{recipe_rows}Clear{control},Boron Frit,40\n")
    ran = ask("Clear")
    expect ran.exit_code == 1
    expect row(ran.stdout, "Al2O3").join(" ") == "0.218 0.37 to 0.55 low"
    expect row(ran.stdout, "SiO2").join(" ") == "2.823 3 to 4 low"
  })
}

test "a missing space in a firing's name is a mistake, whichever is asked about" with scenarios {
  firing = each("Cone 10", "Cone 6", "Cone10")
  with_tool(() => {
    write_file("studio/limits.csv", with_last_firings("Cone10"))
    expect ask("'new clear'", firing)
      == refusal("limits.csv, line 8: Cone10 and Cone 10 differ only in spaces")
  })
}

test "a missing space in a recipe's name is a mistake, whichever is asked about" with scenarios {
  recipe = each("New Clear", "Clear")
  with_tool(() => {
    write_file("studio/recipes.csv", recipe_rows.replace("New Clear,Silica", "newclear,Silica"))
    expect ask("'{recipe}'")
      == refusal("recipes.csv, line 7: newclear and New Clear differ only in spaces")
  })
}

test "names that differ only in punctuation or symbols are a mistake" with scenarios {
  with_tool(() => {
    for name in ["Cone-10", "Cone 10.", "Cone 10\u{2800}"] {
      write_file("studio/limits.csv", with_last_firings(name))
      expect ask("'New Clear'") == look_alikes("limits.csv, line 8", name, "Cone 10")
    }

    write_file("studio/limits.csv", with_last_firings("Cone 9–10").replace("Cone 10", "Cone 9-10"))
    expect ask("'New Clear'", firing: "Cone 9-10")
      == look_alikes("limits.csv, line 8", "Cone 9–10", "Cone 9-10")

    renamed = recipe_rows.replace("\nClear", "\nVal's Clear")
    write_file("studio/limits.csv", limit_rows)
    write_file("studio/recipes.csv", "{renamed}Val’s Clear,Boron Frit,40\n")
    expect ask("\"Val's Clear\"")
      == look_alikes("recipes.csv, line 18", "Val’s Clear", "Val's Clear")
  })
}

test "a point with a space after it is a mistake beside either reading" with scenarios {
  (first, slip) = each(("Iron 15", "punctuation or symbols"), ("Iron 1.5", "spaces"))
  with_tool(() => {
    write_file("studio/recipes.csv", "{recipe_rows}{first},Whiting,1\nIron 1. 5,Silica,1\n")
    expect ask("Clear")
      == refusal("recipes.csv, line 19: Iron 1. 5 and {first} differ only in {slip}")
  })
}

test "names that differ in a numeral, a plus sign or a point stay separate" with scenarios {
  with_tool(() => {
    renamed = recipe_rows.replace("New Clear", "Iron 15").replace("Clear", "Iron 1.5")
    write_file("studio/recipes.csv", renamed)
    write_file("studio/limits.csv", "{limit_rows}Cone 06,SiO2,1.5,2.5\nCone 6+,SiO2,2,3\n")
    expect headlines(ask("'iron 1.5' 'iron 15'"))
      == (1, ["Iron 1.5 at Cone 10: within the limits", "Iron 15 at Cone 10: outside the limits"])
    expect ask("", firing: "raku")
      == refusal("limits.csv has no limits for raku, only for Cone 6, Cone 10, Cone 06, Cone 6+")
  })
}

test "a ditto mark for a firing is a mistake, however it's saved" with scenarios {
  with_tool(() => {
    write_file("studio/limits.csv", with_last_firings("\""))
    expect ask("'New Clear'") == runs_on("limits.csv, line 8")
    write_file("studio/limits.csv", with_last_firings("\"\"\"\""))
    expect ask("'New Clear'")
      == refusal("limits.csv, line 8: a firing's name needs a letter or a numeral, and \" has none")
  })
}

test "ditto marks that are typed in the notes swallow no row" with scenarios {
  with_tool(() => {
    write_file("studio/limits.csv", with_notes(limit_rows, "\"", [7, 8]))
    expect ask("Gloss") == runs_on("limits.csv, line 7")
    write_file("studio/limits.csv", limit_rows)
    write_file("studio/recipes.csv", with_notes(recipe_rows, "\"", [3, 4]))
    expect ask("Clear") == runs_on("recipes.csv, line 3")
  })
}

test "a saved ditto mark is still a note, and a material's note may be long" with scenarios {
  with_tool(() => {
    write_file("studio/limits.csv", with_notes(limit_rows, "\"\"\"\"", [7, 8]))
    write_file("studio/materials.csv", materials.replace("not analyzed yet", "\"ask\nJo\""))
    ran = ask("Gloss")
    expect ran.exit_code == 1 and row(ran.stdout, "Al2O3").join(" ") == "0.343 0.37 to 0.55 low"
  })
}
