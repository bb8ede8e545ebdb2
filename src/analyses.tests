// Runs the command on analyses that don't add up.
import server/scenarios { CommandResult, write_file }
import ./main { ask, headlines, materials, recipe_rows, with_tool }

fn incomplete_clear(totals: Str) -> CommandResult {
  reason = "an analysis must add up to between 95% and 105% with its LOI: {totals}"
  CommandResult { exit_code: 3, stdout: "Clear at Cone 10: no verdict, because {reason}\n" }
}

fn clear_with_silica(percent: Str, loi: Str) -> CommandResult {
  row = "Silica,{percent},,,,,,,,{loi},"
  write_file("studio/materials.csv", materials.replace("Silica,100,,,,,,,,,", row))
  ask("clear")
}

test "an ash of which only the iron is known stops just the recipes that list it" with scenarios {
  weight = each(50, 0)
  with_tool(() => {
    before = ask("'new clear'")
    write_file("studio/materials.csv", materials.replace(",,not analyzed yet", "0.5,,"))
    write_file("studio/recipes.csv", "{recipe_rows}Clear,Wood Ash,{weight}\n")
    expect ask("clear") == incomplete_clear("Wood Ash has 0.5%")
    expect ask("'new clear'") == before and before.exit_code == 1
  })
}

test "clays and carbonates need their LOI" with scenarios {
  with_tool(() => {
    without_loi = materials.lines().map(line => {
      var cells = line.split(',').list()
      _ = cells.remove(9)
      cells.join(",")
    })

    write_file("studio/materials.csv", without_loi.join("\n"))
    expect ask("clear") == incomplete_clear("Whiting has 56.1%, Kaolin has 84.6%")
  })
}

test "a total from 95 to 105 is used as written, and a millionth beyond isn't" with scenarios {
  with_tool(() => {
    before = ask("clear")
    lowest = clear_with_silica("95", "")
    expect lowest.exit_code == 0 and lowest.stdout.contains("SiO2 3.796")
    expect clear_with_silica("94.999999", "") == incomplete_clear("Silica has 94.999999%")
    expect clear_with_silica("100", "5") == before and before.exit_code == 0
    expect clear_with_silica("100", "5.000001") == incomplete_clear("Silica has 105.000001%")
  })
}

test "a mistyped percent prevents a verdict, but a missing analysis comes first" with scenarios {
  with_tool(() => {
    write_file("studio/materials.csv", materials.replace("68.5", "86.5"))
    expect ask("clear") == incomplete_clear("Feldspar has 117.2%")
    expect headlines(ask("ash"))
      == (3, ["Ash at Cone 10: no verdict, because there is no analysis of Wood Ash"])
  })
}
