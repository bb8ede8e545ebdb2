// Runs the command with --replace.
import server/scenarios { CommandResult, write_file }
import ./main {
  ask, headlines, limit_rows, materials, recipe_rows, refusal, reports_in, row, section, with_tool,
}

pub const new_feldspar: Str = "--replace Feldspar --with 'New Feldspar'"

pub const clear_reworked: Str = """
  Clear at Cone 10 without Feldspar: reworked

  Ingredient    Old  Swap  Rework
  Feldspar       40     -       -
  Silica         30    30      21
  Whiting        20    20      20
  Kaolin         10    10      10
  New Feldspar    -    40      49

  Oxide          Old     Swap  Rework
  Na2O         0.074    0.077   0.090
  K2O          0.161    0.125   0.146
  MgO          0.001    0.001   0.001
  CaO          0.764    0.797   0.763
  Al2O3        0.390    0.361   0.391
  Fe2O3        0.003    0.004   0.004
  SiO2         3.891    4.217   3.884
  Difference   0.000    0.430   0.041
  Limits      within  outside  within

  The rework is a batch of 100 in steps of 1. It may fire differently, so try it on a test tile.

  These limits say nothing about food safety. That takes laboratory tests of fired ware.

  """

// A rework's report has a headline, two tables, the sentence with its notes, and the caution.
pub fn notes_in(text: Str) -> List<Text> { section(text, 3).lines()[1..].map(line => copy line) }

fn reworked(text: Str, labels: [Str]) -> Text { labels.map(label => row(text, label)[2]).join(" ") }

test "a glaze is reworked for a new feldspar" with scenarios {
  with_tool(() => {
    expect ask("Clear {new_feldspar} --step 1")
      == CommandResult { exit_code: 0, stdout: clear_reworked }

    fine = ask("Clear {new_feldspar}").stdout
    expect "0.034" <= row(fine, "Difference")[2] <= "0.039" and notes_in(fine).is_empty()
  })
}

test "every recipe that lists the old material is reworked" with scenarios {
  with_tool(() => {
    ran = ask("{new_feldspar} --step 1")
    [clear, gloss, ash] = reports_in(ran.stdout) else panic("three recipes list it")
    expect ran.exit_code == 3 and clear == clear_reworked
    expect ash
      == "Ash at Cone 10 without Feldspar: no verdict, because there is no analysis of Wood Ash\n"
    expect reworked(gloss, ["Boron Frit", "Wollastonite", "Kaolin", "Silica", "New Feldspar"])
      == "19 20 22 14 25"
    expect row(gloss, "Difference") == ["0.000", "0.177", "0.058"]
    expect row(gloss, "Limits") == ["outside", "outside", "within"]
  })
}

test "a rework's names are spelled as in the files" with scenarios {
  with_tool(() => {
    expect ask("clear --replace FELDSPAR --with 'new  feldspar' --step 1")
      == ask("Clear {new_feldspar} --step 1")
  })
}

test "a new material that's already listed has one row" with scenarios {
  with_tool(() => {
    ran = ask("Gloss --replace 'Boron Frit' --with Feldspar --step 1")
    expect ran.exit_code == 0 and ran.stdout.count("Feldspar") == 1
    expect row(ran.stdout, "Feldspar")[..2] == ["20", "40"]
    differences = row(ran.stdout, "Difference")
    expect differences[1] == "2.011" and "0.413" <= differences[2] <= "0.417"
    expect notes_in(ran.stdout) == ["Nothing on offer supplies B2O3."]
  })
}

test "a second new material joins last, at 0" with scenarios {
  with_tool(() => {
    text = ask("Clear {new_feldspar} --step 1 --with Wollastonite").stdout
    expect section(text, 1).lines().last() is some(line) and line.starts_with("Wollastonite")
    expect row(text, "Wollastonite")[..2] == ["-", "0"]
    expect "0.040" <= row(text, "Difference")[2] <= "0.045"
  })
}

test "a colorant is kept on request, and gum always" with scenarios {
  with_tool(() => {
    write_file("studio/materials.csv", "{materials}Iron,,,,,,,,100,,\nGum,,,,,,,,,100,\n")
    write_file("studio/recipes.csv", "{recipe_rows}Clear,Iron,4\nClear,Gum,0.4\n")
    text = ask("Clear {new_feldspar} --step 1 --keep iron").stdout
    expect reworked(text, ["Iron", "Gum", "Silica", "Whiting"]) == "4 1 20 19"
    expect reworked(text, ["Kaolin", "New Feldspar", "Difference"]) is "9 47 0.048" | "10 46 0.050"
    expect notes_in(text)
      == ["Kept: Iron, Gum", "Rework: rounding gives Gum 1, where its share is 0.383."]
  })
}

test "kept weights that rule out every batch are blamed" with scenarios {
  with_tool(() => {
    ran = ask("Clear {new_feldspar} --step 1 --keep Silica")
    expect ran.exit_code == 1
    expect ran.stdout == """
      Clear at Cone 10 without Feldspar: no rework

      Ingredient    Old  Swap
      Feldspar       40     -
      Silica         30    30
      Whiting        20    20
      Kaolin         10    10
      New Feldspar    -    40

      Oxide          Old     Swap
      Na2O         0.074    0.077
      K2O          0.161    0.125
      MgO          0.001    0.001
      CaO          0.764    0.797
      Al2O3        0.390    0.361
      Fe2O3        0.003    0.004
      SiO2         3.891    4.217
      Difference   0.000    0.430
      Limits      within  outside

      No batch of 100 in steps of 1 passes with the kept weights.
      Kept: Silica

      These limits say nothing about food safety. That takes laboratory tests of fired ware.

      """
  })
}

test "a step that's too coarse is blamed, unless a limit has no width" with scenarios {
  (limit, advice) = each(
    ("", "Try a larger batch or a finer step."),
    (
      "Cone 10,K2O+Na2O,0.25,0.25\n",
      "The limit on K2O+Na2O has no width. Try moving its min and max apart.",
    ),
  )
  with_tool(() => {
    write_file("studio/limits.csv", "{limit_rows}{limit}")
    ran = ask("Clear {new_feldspar} --step 50")
    expect headlines(ran) == (1, ["Clear at Cone 10 without Feldspar: no rework"])
    expect section(ran.stdout, 3) == "No batch of 100 in steps of 50 passes. {advice}"
  })
}

test "a glaze that needs boron can't be reworked without it" with scenarios {
  with_tool(() => {
    ran = ask("Gloss --replace 'Boron Frit' --with Whiting --step 1", firing: "Cone 6")
    expect ran.exit_code == 1 and row(ran.stdout, "Difference") == ["0.000", "1.719"]
    expect section(ran.stdout, 0) == "Gloss at Cone 6 without Boron Frit: no rework"
    expect section(ran.stdout, 3) == """
      No mixture of these materials passes. Offer another by listing it with a weight of 0.
      Nothing on offer supplies B2O3.
      """
  })
}

test "a new material with no analysis prevents a verdict, even at 0" with scenarios {
  with_tool(() => {
    expect ask("Clear {new_feldspar} --step 1 --with 'Wood Ash'") == CommandResult {
      exit_code: 3,
      stdout: "Clear at Cone 10 without Feldspar: no verdict, because there is no analysis of Wood Ash\n",
    }
  })
}

test "no verdict outranks no rework, and a swap ignores a --keep that it lacks" with scenarios {
  with_tool(() => {
    expect headlines(
      ask("ash clear --replace kaolin --with silica --keep 'wood ash'", firing: "cone 6")
    )
      == (
        3,
        [
          "Ash at Cone 6 without Kaolin: no verdict, because there is no analysis of Wood Ash",
          "Clear at Cone 6 without Kaolin: no rework",
        ],
      )
  })
}

test "a mistake in asking for a rework prints no report at all" with scenarios {
  again = each("--replace Feldspar", "--replace=Silica")
  with_tool(() => {
    expect ask("Clear 'New Clear' {new_feldspar} --step 1")
      == refusal("New Clear doesn't list Feldspar")
    expect ask("{new_feldspar} --step 1 --with feldspar")
      == refusal("Feldspar can't replace itself")
    expect ask("{new_feldspar} --step 1 --with 'new feldspar'")
      == refusal("New Feldspar is offered twice")
    for name in ["Feldspar", "Cobalt"] {
      expect ask("{new_feldspar} --step 1 --keep {name}")
        == refusal("can't --keep {name}, because no swap lists it")
    }

    expect ask("--replace Granite --with Silica") == refusal("no recipe lists Granite")
    expect ask("{new_feldspar} --step 1 {again}") == refusal("--replace can only be given once")
    for (given, missing) in [
      ("--replace", "--with"),
      ("--with", "--replace"),
      ("--keep", "--replace"),
    ] {
      expect ask("{given} Silica") == refusal("{given} needs {missing}")
    }
  })
}

test "a swap that's too heavy stops even the reports before it" with scenarios {
  with_tool(() => {
    heavy = "Heavy,Feldspar,9000000000000\nHeavy,Whiting,9000000000000\n"
    write_file("studio/recipes.csv", "{recipe_rows}{heavy}")
    expect ask("--replace Feldspar --with Whiting")
      == refusal("the weight of Whiting in Heavy would be too large")
  })
}

test "a blank --with is a mistake" with scenarios {
  offer = each("''", "' '", "\u{200b}", "Silica --with ''")
  with_tool(() => {
    expect ask("Clear --replace Feldspar --with {offer}") == refusal("--with can't be blank")
  })
}
