// Lamp files that are pasted together, lamps in finer steps, and lamps that can't be used.
import server/scenarios { CommandResult, run_command, write_file }
import /src/tables
import ./helpers { arguments, example, refusal, sheet, wavelengths, with_example, with_tool }

// Returns a header labeled `nm`, with as many wavelengths as the examples have.
fn pasted_header(first: Int) -> Text { "nm,{wavelengths(31, first)}\n" }

// Returns the example's lamps in finer steps. Daylight and halogen are interpolated, and the
// showroom has a power of 1, with a line of 100 at each of `lines`.
fn fine_lamps(step: Int, lines: [Int]) -> Text {
  columns = List.filled_by(300 / step + 1, i => 400 + i * step)
  var text = "lamp," + columns.map(nanometers => "{nanometers}").join(",")
  for lamp in tables.read_lamps(example("lamps.csv"))[..2] {
    text.add("\n{lamp.name}")
    for nanometers in columns {
      below = lamp.power.values[(nanometers - 400) / 10]
      above = lamp.power.values[(nanometers - 400).ceil_div(10)]
      text.add(",{below + (above - below) * F64(nanometers % 10) / 10.0}")
    }
  }

  text + "\nshowroom," + columns.map(at => if lines.has(at) { "100" } else { "1" }).join(",")
}

test "a lamp file that's joined on at other wavelengths gets no verdict" with scenarios {
  with_tool(() => {
    write_file("lamps", sheet("lamp", [("D65", "1,1,1")]) + sheet("lamp", [("shop", "1,2,3")], 390))
    problem = "this row is a header, and must have the first header's wavelengths"
    expect run_command(arguments) == refusal("lamps: line 3: {problem}")
  })
}

test "a lamp that's pasted in with a header at other wavelengths gets no verdict" with scenarios {
  // This is the same lamp, listed from 410 to 710 nm.
  lamps = example("lamps.csv").replace("showroom,4.14,", pasted_header(410) + "showroom,")
  with_example("roll-showroom.csv", () => {
    write_file("lamps", "{lamps.trim_end()},0\n")
    expect run_command(arguments) == refusal(
      "lamps: line 4: this row is a header, and must have the first header's wavelengths"
    )
  })
}

test "headers at the same wavelengths are skipped, and a row of equal values isn't" with scenarios {
  header = pasted_header(400)
  lamps = example("lamps.csv").replace("showroom", header + "showroom")
  even = `{"lamp": "even", "from_master": {"approve": 1.0}, "across_roll": {"approve": 0.8}}`
  with_example("roll-showroom.csv", () => {
    write_file("lamps", lamps + header + "even" + ",500".repeat(31))
    write_file("buyer", example("buyer.json").replace("]", ", {even}]"))
    expect run_command(arguments) == CommandResult {
      exit_code: 4,
      stdout: """
        Verdict: redye
        Worst: 0 m right against master under showroom is 1.19 redder, 1.13 yellower, 0.58 lighter

        Largest differences
        lamp      from master  across roll
        daylight         0.01         0.02
        halogen          1.10         0.07
        showroom         1.58         0.10
        even             0.23         0.01

        Failures
        lamp      position    against  difference  limits     verdict         direction
        halogen   0 m left    master         1.03  1.00/1.50  separate rooms  0.60 redder, 0.11 bluer, 0.02 darker
        halogen   0 m middle  master         1.06  1.00/1.50  separate rooms  0.61 redder, 0.12 bluer, 0.02 darker
        halogen   0 m right   master         1.10  1.00/1.50  separate rooms  0.64 redder, 0.12 bluer, 0.02 darker
        showroom  0 m left    master         1.49  1.00/1.50  separate rooms  1.12 redder, 1.05 yellower, 0.55 lighter
        showroom  0 m middle  master         1.53  1.00/1.50  redye           1.15 redder, 1.09 yellower, 0.57 lighter
        showroom  0 m right   master         1.58  1.00/1.50  redye           1.19 redder, 1.13 yellower, 0.58 lighter

        """,
    }
  })
}

test "a lamp's lines count, though they fall between the readings' wavelengths" with scenarios {
  with_example("roll-showroom.csv", () => {
    write_file("lamps", fine_lamps(5, [435, 545, 615]))
    expect run_command(arguments) == CommandResult {
      exit_code: 4,
      stdout: """
        Verdict: redye
        Worst: 0 m right against master under showroom is 1.36 yellower, 1.06 redder, 0.66 lighter

        Largest differences
        lamp      from master  across roll
        daylight         0.01         0.02
        halogen          1.10         0.07
        showroom         1.64         0.10

        Failures
        lamp      position    against  difference  limits     verdict         direction
        halogen   0 m left    master         1.03  1.00/1.50  separate rooms  0.60 redder, 0.11 bluer, 0.02 darker
        halogen   0 m middle  master         1.06  1.00/1.50  separate rooms  0.61 redder, 0.12 bluer, 0.02 darker
        halogen   0 m right   master         1.10  1.00/1.50  separate rooms  0.64 redder, 0.12 bluer, 0.02 darker
        showroom  0 m left    master         1.54  1.00/1.50  redye           1.27 yellower, 1.01 redder, 0.61 lighter
        showroom  0 m middle  master         1.58  1.00/1.50  redye           1.31 yellower, 1.03 redder, 0.63 lighter
        showroom  0 m right   master         1.64  1.00/1.50  redye           1.36 yellower, 1.06 redder, 0.66 lighter

        """,
    }
  })
}

test "lines of different strengths in a 2 nm table each count" with scenarios {
  columns = List.filled_by(151, i => 400 + 2 * i)
  power = columns.map(nanometers => match nanometers {
    432 => "200"
    546 => "250"
    612 => "150"
    else => "1"
  })

  header = columns.map(nanometers => "{nanometers}").join(",")
  terms =
    `{"formula": {"cmc": {"lightness": 2, "chroma": 1}}, "requirements": [{"lamp": "showroom",`
      + `"from_master": {"approve": 1.0, "separate_rooms": 1.5}, "across_roll": {"approve": 0.8}}]}`

  with_example("roll-showroom.csv", () => {
    write_file("lamps", "lamp,{header}\nshowroom,{power.join(",")}\n")
    write_file("buyer", terms)
    expect run_command(arguments) == CommandResult {
      exit_code: 4,
      stdout: """
        Verdict: redye
        Worst: 0 m right against master under showroom is 1.12 yellower, 1.06 redder, 0.53 lighter

        Largest differences
        lamp      from master  across roll
        showroom         1.57         0.10

        Failures
        lamp      position    against  difference  limits     verdict         direction
        showroom  0 m left    master         1.48  1.00/1.50  separate rooms  1.03 yellower, 1.00 redder, 0.49 lighter
        showroom  0 m middle  master         1.52  1.00/1.50  redye           1.08 yellower, 1.02 redder, 0.51 lighter
        showroom  0 m right   master         1.57  1.00/1.50  redye           1.12 yellower, 1.06 redder, 0.53 lighter

        """,
    }
  })
}

test "a lamp whose finer step doesn't divide the readings' gets no verdict" with scenarios {
  with_example("roll-showroom.csv", () => {
    write_file("lamps", fine_lamps(4, [436, 544, 616]))
    expect run_command(arguments)
      == refusal("lamp daylight and the color weights have different wavelengths")
  })
}

test "a required lamp with no power is named" with scenarios {
  [header, daylight, _, showroom] = example("lamps.csv").lines() else panic("it has three lamps")
  with_example("roll-good.csv", () => {
    write_file("lamps", "{header}\n{daylight}\nhalogen{",0".repeat(31)}\n{showroom}\n")
    expect run_command(arguments)
      == refusal("under lamp halogen, a white's X, Y or Z is zero or out of range")
  })
}
