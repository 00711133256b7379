// Tables that leave out some of the visible wavelengths.
import server/scenarios { read_file, run_command, write_file }
import ./helpers { arguments, example, refusal, with_example }

const table_files = ["roll", "master", "lamps", "weights"]

// Cuts a table's 31 wavelengths, 400 to 700 nm, down to those that `is_kept` accepts.
fn cut_columns(file: Str, is_kept: fn(Int) -> Bool) {
  var text = ""
  for line in (read_file(file) else panic("the table was written")).lines() {
    cells = line.split(',').list()
    labels = cells.size - 31
    text.add(cells[..labels].join(","))
    for i, cell in cells[labels..] {
      if is_kept(400 + 10 * i) { text.add(",{cell}") }
    }

    text.add("\n")
  }

  write_file(file, text)
}

test "tables that are cut to 400 and 410 nm get no verdict" with scenarios {
  with_example("roll-showroom.csv", () => {
    for file in table_files { cut_columns(file, nanometers => nanometers <= 410) }
    expect run_command(arguments) == refusal("the master must cover 400 to 700 nm")
  })
}

test "tables that have lost every second column get no verdict" with scenarios {
  with_example("roll-showroom.csv", () => {
    for file in table_files { cut_columns(file, nanometers => nanometers % 20 == 0) }
    expect run_command(arguments) == refusal("the master must go in steps of at most 10 nm")
  })
}

test "one short table among good ones is named" with scenarios {
  (file, name) = each(
    ("roll", "each reading of the roll"),
    ("master", "the master"),
    ("lamps", "each required lamp"),
    ("weights", "the color weights"),
  )
  (low, high, step, rule) = each(
    (410, 700, 10, "cover 400 to 700 nm"),
    (400, 690, 10, "cover 400 to 700 nm"),
    (400, 700, 20, "go in steps of at most 10 nm"),
  )

  with_example("roll-good.csv", () => {
    cut_columns(file, nanometers => low <= nanometers <= high and nanometers % step == 0)
    expect run_command(arguments) == refusal("{name} must {rule}")
  })
}

test "weights with a row of zeros are named before a roll that's short" with scenarios {
  [header, _, y, z] = example("weights.csv").lines() else panic("it has three rows")
  with_example("roll-good.csv", () => {
    write_file("weights", "{header}\nx{",0".repeat(31)}\n{y}\n{z}\n")
    cut_columns("roll", nanometers => nanometers <= 690)
    expect run_command(arguments) == refusal(
      "the color weights aren't an observer's: z must peak at a shorter wavelength than y, and y than x"
    )
  })
}
