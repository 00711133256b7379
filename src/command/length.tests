// The option --length.
import server/scenarios { CommandResult, run_command, write_file }
import ./helpers { arguments, example, refusal, with_example, with_tool }

test "a roll that's read from end to end is judged as usual" with scenarios {
  with_example("roll-edges.csv", () => {
    expect run_command("{arguments} --length {each("30", "30.000")}") == CommandResult {
      exit_code: 3,
      stdout: """
        Verdict: approve for separate rooms
        Worst: 30 m right against 30 m left under daylight is 1.63 darker, 0.22 bluer, 0.09 greener

        Largest differences
        lamp      from master  across roll
        daylight         0.38         0.74
        halogen          0.38         0.75
        showroom         0.38         0.75

        Failures
        lamp      position    against     difference  limits     verdict         direction
        daylight  30 m left   30 m right        0.74  0.50/0.90  separate rooms  1.63 lighter, 0.22 yellower, 0.09 redder
        daylight  30 m right  30 m left         0.74  0.50/0.90  separate rooms  1.63 darker, 0.22 bluer, 0.09 greener

        """,
    }
  })
}

test "a roll's file that's cut short gets no verdict if its length is given" with scenarios {
  rows = example("roll-edges.csv").lines()
  with_example("roll-edges.csv", () => {
    write_file("roll", rows[..rows.size - 3].join("\n"))
    expect run_command(arguments).exit_code == 0
    expect run_command("{arguments} --length 30")
      == refusal("roll: there's no reading at 30 m left")
  })
}

test "no file that has lost rows from either end gets a verdict, given its length" with scenarios {
  [header, ..] = example("roll-edges.csv").lines() else panic("it has a header")
  rows = example("roll-edges.csv").lines()[1..]
  kept = each(0..rows.size)
  with_example("roll-edges.csv", () => {
    write_file(
      "roll",
      "{header}\n" + each(rows.first_items(kept), rows.last_items(kept)).join("\n"),
    )
    run = run_command("{arguments} --length 30")
    expect run.exit_code == 2 and run.stdout == ""
    expect run.stderr.starts_with("shade: roll: there's no reading at ")
  })
}

test "a roll that's read beyond its length gets no verdict" with scenarios {
  roll = example("roll-edges.csv")
  [_, left, middle, right, ..] = roll.lines() else panic("it's read at 0 m")
  beyond = [right, left, middle].map(row => "30.5{row.trim_prefix("0")}\n").join("")
  with_example("roll-edges.csv", () => {
    write_file("roll", roll + beyond)
    expect run_command("{arguments} --length 30")
      == refusal("roll: the reading at 30.5 m right is beyond the roll's length")
  })
}

test "a length that isn't one distance gets no verdict" with scenarios {
  length = each(" -1", " 0.0001", " 0m", " 0,0", " NaN", "=", "", " 0 --length 0")
  with_tool(() => {
    expect run_command("{arguments} --length 0").exit_code == 0
    run = run_command("{arguments} --length{length}")
    expect run.exit_code == 2 and run.stdout == "" and run.stderr.starts_with("shade: --length ")
  })
}
