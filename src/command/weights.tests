// Color weights that aren't an observer's.
import server/scenarios { run_command, write_file }
import /src/tables
import ./helpers { arguments, example, refusal, with_example }

const not_an_observer = "the color weights aren't an observer's"

test "weights with the y row pasted over x and z get no verdict" with scenarios {
  [header, _, y, _] = example("weights.csv").lines() else panic("it has three rows")
  with_example("roll-showroom.csv", () => {
    write_file("weights", [header, y.replace("y", "x"), y, y.replace("y", "z")].join("\n"))
    expect run_command(arguments)
      == refusal("{not_an_observer}: z must peak at a shorter wavelength than y, and y than x")
  })
}

test "weights with daylight multiplied in get no verdict" with scenarios {
  daylight = tables.read_lamps(example("lamps.csv"))[0].power.values
  weights = tables.read_weights(example("weights.csv"))
  var text: Text = example("weights.csv").lines()[0]
  for (label, row) in [("x", weights.x), ("y", weights.y), ("z", weights.z)] {
    text.add("\n{label}")
    for i, value in row.values { text.add(",{(value * daylight[i] / 100.0).to_fixed(4)}") }
  }

  with_example("roll-showroom.csv", () => {
    write_file("weights", text)
    expect run_command(arguments) == refusal(
      "{not_an_observer}: the smallest of the three rows' sums must be at least 97% of the largest"
    )
  })
}
