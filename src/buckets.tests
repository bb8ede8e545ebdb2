// Runs the command with --bucket.
import glaze/report
import server/scenarios { CommandResult, write_file }
import ./main { add_red_iron, ask, recipe_rows, refusal, reports_in, row, section, with_tool }
import ./reworks { clear_reworked, new_feldspar, notes_in }

// This passes, but only just.
const fired_rows: Str =
  "Fired,New Feldspar,41\nFired,Silica,27.1\nFired,Whiting,20.7\nFired,Kaolin,11.2\n"

// A bucket's section is the last before the caution.
fn bucket_in(text: Str) -> Text { section(text, text.count("\n\n") - 1) }

// The weights in a bucket's last column.
fn bucket_weights(text: Str) -> Text {
  bucket_in(text).lines()[2..].map(line => copy line.cut_last(' ').1 else "").join(" ")
}

test "each tile is scaled to a bucket, under its own number" with scenarios {
  with_tool(() => {
    ran = ask("Gloss --bucket 750 --bucket-step 1")
    expect ran.exit_code == 1 and ran.stdout.ends_with("""
      #4: less Wollastonite
      #5: more Kaolin

      For a bucket of 750 in steps of 1:
      Tile           #1   #2   #3   #4   #5
      Feldspar      151  195  157  155  147
      Boron Frit    150  139  122  154  147
      Wollastonite  140  139  157  133  146
      Kaolin        159  139  157  154  164
      Silica        150  138  157  154  146

      These limits say nothing about food safety. That takes laboratory tests of fired ware.

      """)
  })
}

test "a rework is scaled to a bucket" with scenarios {
  with_tool(() => {
    ending = """
      For a bucket of 5000 in steps of 1:
      Ingredient    Rework
      Silica          1050
      Whiting         1000
      Kaolin           500
      New Feldspar    2450

      {report.caution}
      """
    expect ask("Clear {new_feldspar} --step 1 --bucket 5000")
      == CommandResult { exit_code: 0, stdout: clear_reworked.replace(report.caution, ending) }
    expect bucket_weights(
      ask("Clear {new_feldspar} --step 1 --bucket 4540 --bucket-step 10").stdout
    ) == "950 910 450 2230"
  })
}

test "every rework gets its own bucket" with scenarios {
  with_tool(() => {
    ran = ask("{new_feldspar} --step 1 --bucket 2500 --bucket-step 10")
    [clear, gloss, ash] = reports_in(ran.stdout) else panic("three recipes list it")
    expect ran.exit_code == 3
    expect bucket_weights(clear) == "530 500 250 1220"
    expect bucket_weights(gloss) == "480 500 550 350 620"
    expect ash == ask("Ash {new_feldspar} --step 1").stdout
  })
}

test "a bucket's step is the batch's, unless it's given" with scenarios {
  with_tool(() => {
    write_file("studio/recipes.csv", "{recipe_rows}{fired_rows}")
    fine = ask("Fired --bucket 2500").stdout
    expect bucket_in(fine).starts_with("For a bucket of 2500 in steps of 0.1:\n")
    expect bucket_weights(fine) == "1025.0 677.5 517.5 280.0"

    // Silica and Whiting tie for the one step that's left over.
    expect bucket_weights(ask("Fired --bucket 7500 --bucket-step 5").stdout) == "3075 2035 1550 840"
  })
}

test "a bucket may be smaller than the batch" with scenarios {
  with_tool(() => {
    ran = ask("Clear --bucket 12 --bucket-step 0.25")
    expect ran.exit_code == 0 and row(bucket_in(ran.stdout), "Tile") == ["#1"]
    expect bucket_weights(ran.stdout) == "4.75 3.50 2.50 1.25"
  })
}

test "a bucket that fails as it's plainly rounded is rounded another way" with scenarios {
  with_tool(() => {
    in_tens = "--bucket 5000 --bucket-step 10"
    gloss = bucket_in(ask("Gloss {in_tens}").stdout)
    rows =
      ["Feldspar", "Boron Frit", "Wollastonite", "Kaolin", "Silica"].map(name => row(gloss, name))
    expect rows.all(cells => cells.size == 5 and not cells[1..].has("-"))
    expect rows.map(cells => cells[3]) == ["1030", "1030", "890", "1030", "1020"]

    write_file(
      "studio/recipes.csv",
      """
        {recipe_rows}{fired_rows}Satin,Feldspar,20
        Satin,Boron Frit,20
        Satin,Wollastonite,18.7
        Satin,Kaolin,21.3
        Satin,Silica,20
        """,
    )
    expect bucket_weights(ask("Satin {in_tens}").stdout) == "1000 1000 930 1070 1000"
    expect bucket_in(ask("Fired {in_tens}").stdout) == """
      For a bucket of 5000 in steps of 10:
      Tile          #1
      New Feldspar   -
      Silica         -
      Whiting        -
      Kaolin         -
      #1: no weights, since they wouldn't pass after rounding. Try a larger bucket or a finer bucket step.
      """
  })
}

test "only a tile that every rounding would spoil gets no bucket" with scenarios {
  with_tool(() => {
    ran = ask("Gloss --bucket 100 --bucket-step 10")
    expect ran.exit_code == 1 and bucket_in(ran.stdout).starts_with("""
      For a bucket of 100 in steps of 10:
      Tile          #1  #2  #3  #4  #5
      Feldspar       -  30  30  20  20
      Boron Frit     -  10  10  30  20
      Wollastonite   -  20  20  10  20
      Kaolin         -  20  20  20  30
      Silica         -  20  20  20  10
      #1: no weights, since they wouldn't pass after rounding. Try a larger bucket or a finer bucket step.
      #2: rounding gives Feldspar 30, where its share is 26.
      #2: rounding gives Boron Frit 10, where its share is 18.5.
      #3: rounding gives Feldspar 30, where its share is 21.
      """)
  })
}

test "a kept colorant that rounding drops or multiplies is named" with scenarios {
  keeping = "Clear {new_feldspar} --keep 'Red Iron'"
  with_tool(() => {
    add_red_iron("Clear,Red Iron,0.2")
    dropped = ask("{keeping} --bucket 2000 --bucket-step 10")
    expect dropped.exit_code == 0 and bucket_in(dropped.stdout) == """
      For a bucket of 2000 in steps of 10:
      Ingredient    Rework
      Silica           430
      Whiting          400
      Kaolin           200
      Red Iron           0
      New Feldspar     970
      Rework: rounding gives Red Iron 0, where its share is 4.
      """

    multiplied = ask("{keeping} --step 1 --bucket 5000")
    expect multiplied.exit_code == 0
      and notes_in(multiplied.stdout)
        == ["Kept: Red Iron", "Rework: rounding gives Red Iron 1, where its share is 0.2."]
    bucket = bucket_in(multiplied.stdout)
    expect row(bucket, "Red Iron") == ["50"] and not bucket.contains("rounding")
  })
}

test "a bucket that wouldn't pass doesn't change the exit code" with scenarios {
  with_tool(() => {
    too_coarse = "Clear --bucket 10 --bucket-step 10"
    for ran in [ask(too_coarse), ask("{too_coarse} {new_feldspar} --step 1")] {
      expect ran.exit_code == 0 and row(bucket_in(ran.stdout), "Silica") == ["-"]
    }
  })
}

test "a bucket changes nothing where there's no tile or no rework" with scenarios {
  (arguments, firing) =
    each(("Clear", "Cone 6"), ("Clear {new_feldspar} --step 1 --keep Silica", "Cone 10"))
  with_tool(() => {
    before = ask(arguments, firing)
    expect before.exit_code == 1 and ask("{arguments} --bucket 5000", firing) == before
  })
}

test "a recipe of one flux alone gets a verdict, but no tile and no bucket" with scenarios {
  with_tool(() => {
    write_file("studio/recipes.csv", "{recipe_rows}Lime,Whiting,10\n")
    ran = ask("Lime --bucket 500")
    expect ran.exit_code == 1 and section(ran.stdout, 1) == "Fluxes  CaO 1.000\nOthers  none"
    expect section(ran.stdout, 4).starts_with("No mixture of these materials passes.")
    expect not ran.stdout.contains("bucket")
  })
}

test "a mistake in asking for a bucket prints no report at all" with scenarios {
  with_tool(() => {
    expect ask("--bucket-step 5") == refusal("--bucket-step needs --bucket")
    expect ask("--bucket 0") == refusal("--bucket can't be 0")
    expect ask("--bucket 5000 --bucket-step 0") == refusal("--bucket-step can't be 0")

    uneven = "--bucket must be a multiple of --bucket-step"
    expect ask("--bucket 5002 --bucket-step 5") == refusal(uneven)
    expect ask("--bucket 250.5 --step 1") == refusal("{uneven}, which is --step unless you give it")
  })
}
