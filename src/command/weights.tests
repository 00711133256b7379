// The check that color weights are an observer's.
import server/scenarios { CommandResult, run_command, write_file }
import /src/tables
import ./helpers {
  across, arguments, example, refusal, roll_file, wavelengths, with_example, with_tool,
}

const not_an_observer = "the color weights aren't an observer's"

test "weights with the y row pasted over x and z get no verdict" with scenarios {
  [header, _, y, _] = example("weights.csv").lines() else panic("it has three rows")
  with_example("roll-showroom.csv", () => {
    write_file("weights", [header, y.replace("y", "x"), y, y.replace("y", "z")].join("\n"))
    expect run_command(arguments)
      == refusal("{not_an_observer}: z must peak at a shorter wavelength than y, and y than x")
  })
}

test "weights with daylight multiplied in get no verdict" with scenarios {
  daylight = tables.read_lamps(example("lamps.csv"))[0].power.values
  weights = tables.read_weights(example("weights.csv"))
  var text: Text = example("weights.csv").lines()[0]
  for (label, row) in [("x", weights.x), ("y", weights.y), ("z", weights.z)] {
    text.add("\n{label}")
    for i, value in row.values { text.add(",{(value * daylight[i] / 100.0).to_fixed(4)}") }
  }

  with_example("roll-showroom.csv", () => {
    write_file("weights", text)
    expect run_command(arguments) == refusal(
      "{not_an_observer}: the smallest of the three rows' sums must be at least 97% of the largest"
    )
  })
}

test "a missing lamp is named before weights whose x and z are swapped" with scenarios {
  [header, x, y, z] = example("weights.csv").lines() else panic("it has three rows")
  with_example("roll-good.csv", () => {
    write_file("weights", [header, z.replace("z", "x"), y, x.replace("x", "z")].join("\n"))
    write_file("lamps", example("lamps.csv").lines()[..3].join("\n"))
    expect run_command(arguments) == refusal("the buyer requires lamp showroom, which has no table")
  })
}

test "weights whose smallest sum is exactly 97% of the largest get a verdict" with scenarios {
  zeros = ",0".repeat(10)
  ones = ",1".repeat(10)
  weights = "weight,{wavelengths(31)}\n"
    + "x{zeros}{zeros}{",0.97".repeat(10)},0\n"
    + "y{zeros}{ones}{zeros},0\n"
    + "z{ones}{zeros}{zeros},0\n"
  gray = List.filled(31, "0.125").join(",")
  redder = (List.filled(20, "0.125") + List.filled(11, "0.132651")).join(",")
  terms = `{"formula": "cielab", "requirements": [{"lamp": "even",`
    + `"from_master": {"approve": 4.99, "separate_rooms": 5}, "across_roll": {"approve": 5}}]}`

  with_tool(() => {
    write_file("weights", weights)
    write_file("lamps", "lamp,{wavelengths(31)}\neven{",1".repeat(31)}\n")
    write_file("master", "sample,{wavelengths(31)}\ngray,{gray}\n")
    write_file("roll", roll_file([across("0", gray, gray, redder)]))
    write_file("buyer", terms)
    expect run_command(arguments) == CommandResult {
      exit_code: 3,
      stdout: """
        Verdict: approve for separate rooms
        Worst: 0 m right against master under even is 5.00 redder

        Largest differences
        lamp  from master  across roll
        even         5.00         5.00

        Failures
        lamp  position   against  difference  limits     verdict         direction
        even  0 m right  master         5.00  4.99/5.00  separate rooms  5.00 redder

        """,
    }
  })
}
