// These tests run the real main on a simulated machine.
import server/scenarios { CommandResult, read_file, run_command, start_command, write_file }
import ./roll { Lane }

const arguments = "roll --master master --lamps lamps --weights weights --buyer buyer"

const buyer_terms = """
  \{"formula": "cielab", "requirements": [\{
    "lamp": "shop",
    "from_master": \{"approve": 1, "separate_rooms": 2},
    "across_roll": \{"approve": 1}
  }]}
  """

// Returns `count` wavelengths, 10 nm apart.
fn wavelengths(count: Size, first: Int = 400) -> Text {
  List.filled_by(count, i => "{first + 10 * i}").join(",")
}

// Spreads each of three values across a third of 36 wavelengths.
fn thirds(values: Str) -> Text {
  values.split(',').map(value => List.filled(12, Text(value)).join(",")).join(",")
}

// Returns a file with a row for each label and its three values.
fn sheet(heading: Str, rows: [(Str, Str)], first: Int = 400) -> Text {
  lines = rows.map(((label, values)) => "{label},{thirds(values)}\n")
  "{heading},{wavelengths(36, first)}\n" + lines.join("")
}

// The values that are read in the left, middle and right lanes at one distance.
data Across { meters: Text, lanes: List<Text> }

fn across(meters: Str, left: Str, middle: Str, right: Str) -> Across {
  Across { meters, lanes: [left, middle, right] }
}

fn evenly(meters: Str, values: Str) -> Across { across(meters, values, values, values) }

// Returns a roll's file, with as many wavelengths as its first reading has values.
fn roll_file(distances: [Across], first: Int = 400) -> Text {
  count = distances[0].lanes[0].split(',').count()
  var text = "meters,lane,{wavelengths(count, first)}\n"
  for at in distances {
    for i, lane in ["left", "middle", "right"] { text.add("{at.meters},{lane},{at.lanes[i]}\n") }
  }

  text
}

fn with_tool(scene: fn()) {
  scenarios.run(main, autostart: false, () => {
    write_file("master", sheet("sample", [("M-1", "0.125,0.125,0.125")]))
    write_file("lamps", sheet("lamp", [("shop", "1,2,3")]))
    write_file("weights", sheet("weight", [("x", "0,0,1"), ("y", "0,1,0"), ("z", "1,0,0")]))
    write_file("buyer", buyer_terms)
    write_file("roll", roll_file([evenly("0", thirds("0.125,0.125,0.125"))]))
    scene()
  })
}

test "each verdict has its own exit code" with scenarios {
  // The cube roots are 0.5, 0.51 and 0.49.
  (values, code, opening) = each(
    ("0.125,0.125,0.125", 0, "Verdict: approve\n\n"),
    (
      "0.132651,0.132651,0.132651",
      3,
      "Verdict: approve for separate rooms\nWorst: 0 m left against master under shop is 1.16 lighter\n",
    ),
    (
      "0.132651,0.125,0.117649",
      4,
      "Verdict: redye\nWorst: 0 m left against master under shop is 5.00 greener, 2.00 bluer\n",
    ),
  )

  with_tool(() => {
    write_file("roll", roll_file([evenly("0", thirds(values))]))
    run = run_command(arguments)
    expect run.exit_code == code and run.stderr == ""
    expect run.stdout.starts_with(opening)
  })
}

test "bad input gets a message and no verdict" with scenarios {
  (file, text, message) = each(
    ("roll", sheet("meters,lane", [("0,left", "0,0,0")]), "roll: there's no reading at 0 m middle"),
    (
      "roll",
      roll_file([evenly("0", thirds("0,0,0"))], first: 390),
      "the reading at 0 m left and the master have different wavelengths",
    ),
    (
      "master",
      sheet("sample", [("M-1", "12.5,12.5,12.5")]),
      "master: line 2: a reflectance is above 2; write 18% as 0.18",
    ),
    (
      "master",
      "sample,{wavelengths(36)},760\nM-1,{thirds("0,0,0")},0",
      "the master and the lamps have different wavelengths",
    ),
    (
      "lamps",
      sheet("lamp", [("D65", "1,1,1")]),
      "the buyer requires lamp shop, which has no table",
    ),
    (
      "lamps",
      "lamp,{wavelengths(36)},760\nshop,{thirds("1,1,1")},1",
      "lamp shop and the color weights have different wavelengths",
    ),
    (
      "lamps",
      sheet("lamp", [("shop", "1,1,1"), ("shop", "1,2,3")]),
      "lamp shop has more than one table",
    ),
    (
      "lamps",
      sheet("lamp", [("shop", "0,1,1")]),
      "under lamp shop, a white's X, Y or Z is zero or out of range",
    ),
    ("weights", "", "weights: the file is empty"),
    ("buyer", `{"formula": "cielab", "requirements": []}`, "buyer: must require at least one lamp"),
  )

  with_tool(() => {
    write_file(file, text)
    expect run_command(arguments) == refusal(message)
  })
}

test "a lamp file that's joined on at other wavelengths gets no verdict" with scenarios {
  with_tool(() => {
    write_file("lamps", sheet("lamp", [("D65", "1,1,1")]) + sheet("lamp", [("shop", "1,2,3")], 390))
    problem = "this row is a header, and must have the first header's wavelengths"
    expect run_command(arguments) == refusal("lamps: line 3: {problem}")
  })
}

test "an option that's given twice gets no verdict" with scenarios {
  option = each("master", "lamps", "weights", "buyer")
  with_tool(() => {
    expect run_command("{arguments} --{option} {option}")
      == refusal("--{option} was given twice (see --help)")
  })
}

test "a missing file or option gets no verdict" with scenarios {
  with_tool(() => {
    expect run_command(arguments.replace("roll", "lost"))
      == refusal(`"lost": no such file or folder`)
    expect run_command("roll").exit_code == 2
    expect run_command("--help").stdout.contains("usage")
  })
}

test "a report that's lost doesn't count as an approval" with scenarios {
  with_tool(() => {
    process = start_command(arguments)
    process.close_output()
    expect process.wait_for_exit(1m) == 2
  })
}

const examples = embed "../example/"

fn example(name: Str) -> Text {
  (_, bytes) = examples.first_where(((file, _)) => file == name) else panic("that's an example")
  bytes.utf8_lossy()
}

fn with_example(roll: Str, scene: fn()) {
  with_tool(() => {
    write_file("roll", example(roll))
    for name in ["master", "lamps", "weights"] { write_file(name, example("{name}.csv")) }
    write_file("buyer", example("buyer.json"))
    scene()
  })
}

fn refusal(message: Str) -> CommandResult {
  CommandResult { exit_code: 2, stderr: "shade: {message}\n" }
}

// Returns a header labeled `nm`, with as many wavelengths as the examples have.
fn pasted_header(first: Int) -> Text { "nm,{wavelengths(31, first)}\n" }

test "a lamp that's pasted in with a header at other wavelengths gets no verdict" with scenarios {
  // This is the same lamp, listed from 410 to 710 nm.
  lamps = example("lamps.csv").replace("showroom,4.14,", pasted_header(410) + "showroom,")
  with_example("roll-showroom.csv", () => {
    write_file("lamps", "{lamps.trim_end()},0\n")
    expect run_command(arguments) == refusal(
      "lamps: line 4: this row is a header, and must have the first header's wavelengths"
    )
  })
}

test "headers at the same wavelengths are skipped, and a row of equal values isn't" with scenarios {
  header = pasted_header(400)
  lamps = example("lamps.csv").replace("showroom", header + "showroom")
  even = `{"lamp": "even", "from_master": {"approve": 1.0}, "across_roll": {"approve": 0.8}}`
  with_example("roll-showroom.csv", () => {
    write_file("lamps", lamps + header + "even" + ",500".repeat(31))
    write_file("buyer", example("buyer.json").replace("]", ", {even}]"))
    expect run_command(arguments) == CommandResult {
      exit_code: 4,
      stdout: """
        Verdict: redye
        Worst: 0 m right against master under showroom is 1.19 redder, 1.13 yellower, 0.58 lighter

        Largest differences
        lamp      from master  across roll
        daylight         0.01         0.02
        halogen          1.10         0.07
        showroom         1.58         0.10
        even             0.23         0.01

        Failures
        lamp      position    against  difference  limits     verdict         direction
        halogen   0 m left    master         1.03  1.00/1.50  separate rooms  0.60 redder, 0.11 bluer, 0.02 darker
        halogen   0 m middle  master         1.06  1.00/1.50  separate rooms  0.61 redder, 0.12 bluer, 0.02 darker
        halogen   0 m right   master         1.10  1.00/1.50  separate rooms  0.64 redder, 0.12 bluer, 0.02 darker
        showroom  0 m left    master         1.49  1.00/1.50  separate rooms  1.12 redder, 1.05 yellower, 0.55 lighter
        showroom  0 m middle  master         1.53  1.00/1.50  redye           1.15 redder, 1.09 yellower, 0.57 lighter
        showroom  0 m right   master         1.58  1.00/1.50  redye           1.19 redder, 1.13 yellower, 0.58 lighter

        """,
    }
  })
}

const table_files = ["roll", "master", "lamps", "weights"]

// Cuts a table's 31 wavelengths, 400 to 700 nm, down to those that `is_kept` accepts.
fn cut_columns(file: Str, is_kept: fn(Int) -> Bool) {
  var text = ""
  for line in (read_file(file) else panic("the table was written")).lines() {
    cells = line.split(',').list()
    labels = cells.size - 31
    text.add(cells[..labels].join(","))
    for i, cell in cells[labels..] {
      if is_kept(400 + 10 * i) { text.add(",{cell}") }
    }

    text.add("\n")
  }

  write_file(file, text)
}

test "tables that are cut to 400 and 410 nm get no verdict" with scenarios {
  with_example("roll-showroom.csv", () => {
    for file in table_files { cut_columns(file, nanometers => nanometers <= 410) }
    expect run_command(arguments) == refusal("the master must cover 400 to 700 nm")
  })
}

test "tables that have lost every second column get no verdict" with scenarios {
  with_example("roll-showroom.csv", () => {
    for file in table_files { cut_columns(file, nanometers => nanometers % 20 == 0) }
    expect run_command(arguments) == refusal("the master must go in steps of at most 10 nm")
  })
}

test "one short table among good ones is named" with scenarios {
  (file, name) = each(
    ("roll", "each reading of the roll"),
    ("master", "the master"),
    ("lamps", "each required lamp"),
    ("weights", "the color weights"),
  )
  (low, high, step, rule) = each(
    (410, 700, 10, "cover 400 to 700 nm"),
    (400, 690, 10, "cover 400 to 700 nm"),
    (400, 700, 20, "go in steps of at most 10 nm"),
  )

  with_example("roll-good.csv", () => {
    cut_columns(file, nanometers => low <= nanometers <= high and nanometers % step == 0)
    expect run_command(arguments) == refusal("{name} must {rule}")
  })
}

test "a roll's file that's cut short gets no verdict if its length is given" with scenarios {
  rows = example("roll-edges.csv").lines()
  with_example("roll-edges.csv", () => {
    write_file("roll", rows[..rows.size - 3].join("\n"))
    expect run_command(arguments).exit_code == 0
    expect run_command("{arguments} --length 30")
      == refusal("roll: there's no reading at 30 m left")
  })
}

test "a roll that's read beyond its length gets no verdict" with scenarios {
  roll = example("roll-edges.csv")
  [_, left, middle, right, ..] = roll.lines() else panic("it's read at 0 m")
  beyond = [right, left, middle].map(row => "30.5{row.trim_prefix("0")}\n").join("")
  with_example("roll-edges.csv", () => {
    write_file("roll", roll + beyond)
    expect run_command("{arguments} --length 30")
      == refusal("roll: the reading at 30.5 m right is beyond the roll's length")
  })
}

test "no file that has lost rows from either end gets a verdict, given its length" with scenarios {
  [header, ..] = example("roll-edges.csv").lines() else panic("it has a header")
  rows = example("roll-edges.csv").lines()[1..]
  kept = each(0..rows.size)
  with_example("roll-edges.csv", () => {
    write_file(
      "roll",
      "{header}\n" + each(rows.first_items(kept), rows.last_items(kept)).join("\n"),
    )
    run = run_command("{arguments} --length 30")
    expect run.exit_code == 2 and run.stdout == ""
    expect run.stderr.starts_with("shade: roll: there's no reading at ")
  })
}

test "a length that isn't one distance gets no verdict" with scenarios {
  length = each(" -1", " 0.0001", " 0m", " 0,0", " NaN", "=", "", " 0 --length 0")
  with_tool(() => {
    expect run_command("{arguments} --length 0").exit_code == 0
    run = run_command("{arguments} --length{length}")
    expect run.exit_code == 2 and run.stdout == "" and run.stderr.starts_with("shade: --length ")
  })
}

test "a roll that's read from end to end is judged as usual" with scenarios {
  with_example("roll-edges.csv", () => {
    expect run_command("{arguments} --length {each("30", "30.000")}") == CommandResult {
      exit_code: 3,
      stdout: """
        Verdict: approve for separate rooms
        Worst: 30 m right against 30 m left under daylight is 1.63 darker, 0.22 bluer, 0.09 greener

        Largest differences
        lamp      from master  across roll
        daylight         0.38         0.74
        halogen          0.38         0.75
        showroom         0.38         0.75

        Failures
        lamp      position    against     difference  limits     verdict         direction
        daylight  30 m left   30 m right        0.74  0.50/0.90  separate rooms  1.63 lighter, 0.22 yellower, 0.09 redder
        daylight  30 m right  30 m left         0.74  0.50/0.90  separate rooms  1.63 darker, 0.22 bluer, 0.09 greener

        """,
    }
  })
}

test "opposite tints on a gray can't slip through on a chroma weight below 1" with scenarios {
  // In daylight, these are 0.3 redder and 0.3 greener than the gray.
  redder = "0.2,0.2,0.2,0.2,0.19999,0.19998,0.19995,0.19989,0.19979,0.19962,0.19942,"
    + "0.1992,0.19904,0.19899,0.19907,0.19929,0.19961,0.20001,0.20047,0.20095,0.2014,0.20173,"
    + "0.20185,0.20175,0.20145,0.20106,0.20068,0.20039,0.2002,0.20009,0.20003"
  greener = "0.2,0.2,0.2,0.2,0.20001,0.20002,0.20005,0.20011,0.20021,0.20038,0.20058,"
    + "0.2008,0.20096,0.20101,0.20093,0.20071,0.20039,0.19999,0.19953,0.19905,0.1986,0.19827,"
    + "0.19815,0.19825,0.19855,0.19894,0.19932,0.19961,0.1998,0.19991,0.19997"
  gray = List.filled(31, "0.2").join(",")
  terms = `{"formula": {"cmc": {"lightness": 2, "chroma": 1}}, "requirements": [`
    + `{"lamp": "daylight", "from_master": {"approve": 1}, "across_roll": {"approve": 0.9}}]}`

  with_example("roll-good.csv", () => {
    write_file("master", "sample,{wavelengths(31)}\ngray,{gray}")
    write_file("roll", roll_file([across("0", redder, gray, greener)]))
    write_file("buyer", terms)
    expect run_command(arguments).exit_code == 4

    write_file("buyer", terms.replace(`"chroma": 1`, `"chroma": 0.5`).replace("0.9", "1"))
    expect run_command(arguments) == refusal(`buyer: "formula.cmc.chroma": must be at least 1`)
  })
}

const gray_terms = """
  \{"formula": "cielab", "requirements": [\{
    "lamp": "shop",
    "from_master": \{"approve": 1.05, "separate_rooms": 2.05},
    "across_roll": \{"approve": 0.55, "separate_rooms": 1.05}
  }]}
  """

fn flat(level: Str) -> Text { thirds("{level},{level},{level}") }

// The master is a gray whose L* is 50.
fn with_gray_master(scene: fn()) {
  with_tool(() => {
    write_file("master", sheet("sample", [("M-1", "0.184187,0.184187,0.184187")]))
    write_file("buyer", gray_terms)
    scene()
  })
}

// The plan has to follow the whole roll's own report, and keep its exit code.
fn expect_plan(length: Str, cut_options: Str, exit_code: Int, plan: Str) {
  uncut = run_command("{arguments} --length {length}")
  expect uncut.exit_code == exit_code
  expect run_command("{arguments} --length {length} {cut_options}")
    == CommandResult { ..uncut, stdout: "{uncut.stdout}\n{plan}" }
}

test "a light start is cut off" with scenarios {
  roll = roll_file([
    evenly("0", flat("0.210462")),
    evenly("2", flat("0.20592")),
    evenly("4", flat("0.184187")),
    evenly("8", flat("0.184187")),
    evenly("12", flat("0.184187")),
  ])

  with_gray_master(() => {
    write_file("roll", roll)
    expect_plan("12", "--cut 5", 4, """
      Cutting plan
      from  to  meters  use        lot
         0   4       4  off shade  -
         4  12       8  approve    1
      Total: 8 m approve, 0 m separate rooms, 4 m left over

      """)
  })
}

test "a drifting roll is cut into two lots" with scenarios {
  roll = roll_file([
    evenly("0", flat("0.180032")),
    evenly("5", flat("0.182101")),
    evenly("10", flat("0.184187")),
    evenly("15", flat("0.184187")),
    evenly("20", flat("0.186287")),
    evenly("25", flat("0.188404")),
  ])

  with_gray_master(() => {
    write_file("roll", roll)
    expect_plan("25", "--cut 10", 3, """
      Cutting plan
      from  to  meters  use      lot
         0  15      15  approve  1
        15  25      10  approve  2
      Total: 25 m approve, 0 m separate rooms, 0 m left over

      """)
  })
}

test "a good roll's unread stretches are left over, whatever its rows' order" with scenarios {
  roll = roll_file([
    evenly("27", flat("0.184187")),
    evenly("20.125", flat("0.184187")),
    evenly("15", flat("0.184187")),
    evenly("12.625", flat("0.184187")),
    evenly("7.5", flat("0.184187")),
    evenly("5", flat("0.184187")),
    evenly("0", flat("0.184187")),
  ])

  with_gray_master(() => {
    write_file("roll", roll)
    expect_plan("27", "--cut 7.5", 0, """
      Cutting plan
        from      to  meters  use        lot
           0     7.5     7.5  approve    1
         7.5  12.625   5.125  unread     -
      12.625      15   2.375  too short  -
          15      27      12  unread     -
      Total: 7.5 m approve, 0 m separate rooms, 19.5 m left over

      """)
  })
}

test "a wider gap can be allowed, and a piece can be for separate rooms" with scenarios {
  roll = roll_file([
    evenly("0", flat("0.190966")),
    evenly("2", flat("0.187556")),
    evenly("6", flat("0.184187")),
    evenly("10", flat("0.184187")),
    evenly("20", flat("0.184187")),
    evenly("30", flat("0.184187")),
  ])

  with_gray_master(() => {
    write_file("roll", roll)
    expect_plan("30", "--cut 10 --max-gap 10", 3, """
      Cutting plan
      from  to  meters  use             lot
         0  10      10  separate rooms  -
        10  30      20  approve         1
      Total: 20 m approve, 10 m separate rooms, 0 m left over

      """)
  })
}

test "a later piece goes back to an earlier lot" with scenarios {
  roll = roll_file([
    evenly("0", flat("0.184187")),
    evenly("4", flat("0.184187")),
    across("5", flat("0.190109"), flat("0.184187"), flat("0.178388")),
    evenly("6", flat("0.187556")),
    evenly("10", flat("0.187556")),
    evenly("11", flat("0.210462")),
    evenly("12", flat("0.180858")),
    evenly("16", flat("0.180858")),
    evenly("17", flat("0.210462")),
    evenly("18", flat("0.184187")),
    evenly("22", flat("0.184187")),
  ])

  with_gray_master(() => {
    write_file("roll", roll)
    expect_plan("22", "--cut 4", 4, """
      Cutting plan
      from  to  meters  use        lot
         0   4       4  approve    1
         4   6       2  off shade  -
         6  10       4  approve    1
        10  12       2  off shade  -
        12  16       4  approve    2
        16  18       2  off shade  -
        18  22       4  approve    1
      Total: 16 m approve, 0 m separate rooms, 6 m left over

      """)
  })
}

const terms_without_halogen = """
  \{"formula": \{"cmc": \{"lightness": 2, "chroma": 1}}, "requirements": [\{
    "lamp": "daylight",
    "from_master": \{"approve": 0.8, "separate_rooms": 1.2},
    "across_roll": \{"approve": 0.5, "separate_rooms": 0.9}
  }, \{
    "lamp": "showroom",
    "from_master": \{"approve": 1.0, "separate_rooms": 1.5},
    "across_roll": \{"approve": 0.8}
  }]}
  """

test "a flaw that only one lamp shows at one edge is cut out" with scenarios {
  good = master_times(1.0)
  roll = roll_file(["0", "3", "6", "8", "10", "14", "18"].map(meters => {
    across(meters, good, good, if meters == "8" { showroom_flaw(:middle) } else { good })
  }))

  with_example("roll-showroom.csv", () => {
    write_file("buyer", terms_without_halogen)
    write_file("roll", roll)
    expect_plan("18", "--cut 7", 4, """
      Cutting plan
      from  to  meters  use        lot
         0   6       6  too short  -
         6  10       4  off shade  -
        10  18       8  approve    1
      Total: 8 m approve, 0 m separate rooms, 10 m left over

      """)
  })
}

test "an option for cutting that lacks the one it needs gets no report" with scenarios {
  (options, message) = each(
    ("--cut 5", "--cut needs --length"),
    ("--cut 5 --max-gap 5", "--cut needs --length"),
    ("--length 0 --max-gap 5", "--max-gap needs --cut"),
    ("--max-gap 5", "--max-gap needs --cut"),
  )

  with_tool(() => {
    expect run_command("{arguments} {options}") == refusal("{message} (see --help)")
  })
}

test "a cut or a gap that isn't one distance above 0 gets no report" with scenarios {
  (others, option) = each(("--length 0", "--cut"), ("--length 0 --cut 1", "--max-gap"))
  value = each(" 0", " 0.000", " -1", " 0.0001", " 5m", " 5,0", " NaN", "=", "", " 5 {option} 5")
  with_tool(() => {
    expect run_command("{arguments} {others} {option} 0.001").exit_code == 0
    run = run_command("{arguments} {others} {option}{value}")
    expect run.exit_code == 2 and run.stdout == "" and run.stderr.starts_with("shade: {option} ")
  })
}

test "one lamp's report has just its row, in columns that are only as wide as it needs"
    with scenarios {
  with_example("roll-good.csv", () => {
    expect run_command("{arguments} --under halogen") == CommandResult {
      exit_code: 0,
      stdout: """
        Verdict: approve

        Largest differences
        lamp     from master  across roll
        halogen         0.24         0.40

        """,
    }
  })
}

test "one lamp's report has its failures across the roll" with scenarios {
  with_example("roll-edges.csv", () => {
    expect run_command("{arguments} --under daylight") == CommandResult {
      exit_code: 3,
      stdout: """
        Verdict: approve for separate rooms
        Worst: 30 m right against 30 m left under daylight is 1.63 darker, 0.22 bluer, 0.09 greener

        Largest differences
        lamp      from master  across roll
        daylight         0.38         0.74

        Failures
        lamp      position    against     difference  limits     verdict         direction
        daylight  30 m left   30 m right        0.74  0.50/0.90  separate rooms  1.63 lighter, 0.22 yellower, 0.09 redder
        daylight  30 m right  30 m left         0.74  0.50/0.90  separate rooms  1.63 darker, 0.22 bluer, 0.09 greener

        """,
    }
  })
}

test "one lamp's report leaves out another lamp's failures" with scenarios {
  with_example("roll-showroom.csv", () => {
    expect run_command("{arguments} --under showroom") == CommandResult {
      exit_code: 4,
      stdout: """
        Verdict: redye
        Worst: 0 m right against master under showroom is 1.19 redder, 1.13 yellower, 0.58 lighter

        Largest differences
        lamp      from master  across roll
        showroom         1.58         0.10

        Failures
        lamp      position    against  difference  limits     verdict         direction
        showroom  0 m left    master         1.49  1.00/1.50  separate rooms  1.12 redder, 1.05 yellower, 0.55 lighter
        showroom  0 m middle  master         1.53  1.00/1.50  redye           1.15 redder, 1.09 yellower, 0.57 lighter
        showroom  0 m right   master         1.58  1.00/1.50  redye           1.19 redder, 1.13 yellower, 0.58 lighter

        """,
    }
  })
}

// This is about 4.2 lighter than the examples' master.
const too_light = "0.2043,0.2055,0.2074,0.2100,0.2135,0.2180,0.2237,0.2302,0.2373,"
  + "0.2444,0.2512,0.2572,0.2625,0.2674,0.2721,0.2775,0.2841,0.2924,0.3021,0.3126,"
  + "0.3223,0.3305,0.3371,0.3430,0.3497,0.3588,0.3723,0.3914,0.4145,0.4375,0.4562"

test "a light spot is listed under just the chosen lamp" with scenarios {
  good = "0.1741,0.1751,0.1768,0.1790,0.1819,0.1857,0.1906,0.1962,0.2022,"
    + "0.2083,0.2140,0.2192,0.2237,0.2279,0.2319,0.2365,0.2421,0.2492,0.2575,0.2664,"
    + "0.2746,0.2816,0.2873,0.2923,0.2980,0.3057,0.3173,0.3335,0.3532,0.3728,0.3888"

  with_example("roll-good.csv", () => {
    write_file("roll", roll_file([across("0", too_light, good, good), evenly("12.5", good)]))
    expect run_command("{arguments} --under halogen") == CommandResult {
      exit_code: 4,
      stdout: """
        Verdict: redye
        Worst: 0 m left against 0 m middle under halogen is 4.02 lighter, 0.61 yellower, 0.35 redder

        Largest differences
        lamp     from master  across roll
        halogen         1.92         1.81

        Failures
        lamp     position       against     difference  limits     verdict  direction
        halogen  0 m left       master            1.92  1.00/1.50  redye    4.26 lighter, 0.65 yellower, 0.37 redder
        halogen  0 m left       0 m middle        1.81  0.80       redye    4.02 lighter, 0.61 yellower, 0.35 redder
        halogen  0 m middle     0 m left          1.81  0.80       redye    4.02 darker, 0.61 bluer, 0.35 greener
        halogen  0 m right      0 m left          1.81  0.80       redye    4.02 darker, 0.61 bluer, 0.35 greener
        halogen  12.5 m left    0 m left          1.81  0.80       redye    4.02 darker, 0.61 bluer, 0.35 greener
        halogen  12.5 m middle  0 m left          1.81  0.80       redye    4.02 darker, 0.61 bluer, 0.35 greener
        halogen  12.5 m right   0 m left          1.81  0.80       redye    4.02 darker, 0.61 bluer, 0.35 greener

        """,
    }
  })
}

test "a plan follows one lamp's report" with scenarios {
  good = master_times(1.0)
  roll =
    roll_file([evenly("0", too_light), evenly("4", good), evenly("8", good), evenly("12", good)])
  with_example("roll-good.csv", () => {
    write_file("roll", roll)
    expect run_command("{arguments} --length 12 --cut 8 --under daylight") == CommandResult {
      exit_code: 4,
      stdout: """
        Verdict: redye
        Worst: 0 m left against 4 m left under daylight is 4.20 lighter, 0.57 yellower, 0.24 redder

        Largest differences
        lamp      from master  across roll
        daylight         1.89         1.89

        Failures
        lamp      position     against   difference  limits     verdict  direction
        daylight  0 m left     master          1.89  0.80/1.20  redye    4.20 lighter, 0.57 yellower, 0.24 redder
        daylight  0 m middle   master          1.89  0.80/1.20  redye    4.20 lighter, 0.57 yellower, 0.24 redder
        daylight  0 m right    master          1.89  0.80/1.20  redye    4.20 lighter, 0.57 yellower, 0.24 redder
        daylight  0 m left     4 m left        1.89  0.50/0.90  redye    4.20 lighter, 0.57 yellower, 0.24 redder
        daylight  0 m middle   4 m left        1.89  0.50/0.90  redye    4.20 lighter, 0.57 yellower, 0.24 redder
        daylight  0 m right    4 m left        1.89  0.50/0.90  redye    4.20 lighter, 0.57 yellower, 0.24 redder
        daylight  4 m left     0 m left        1.89  0.50/0.90  redye    4.20 darker, 0.57 bluer, 0.24 greener
        daylight  4 m middle   0 m left        1.89  0.50/0.90  redye    4.20 darker, 0.57 bluer, 0.24 greener
        daylight  4 m right    0 m left        1.89  0.50/0.90  redye    4.20 darker, 0.57 bluer, 0.24 greener
        daylight  8 m left     0 m left        1.89  0.50/0.90  redye    4.20 darker, 0.57 bluer, 0.24 greener
        daylight  8 m middle   0 m left        1.89  0.50/0.90  redye    4.20 darker, 0.57 bluer, 0.24 greener
        daylight  8 m right    0 m left        1.89  0.50/0.90  redye    4.20 darker, 0.57 bluer, 0.24 greener
        daylight  12 m left    0 m left        1.89  0.50/0.90  redye    4.20 darker, 0.57 bluer, 0.24 greener
        daylight  12 m middle  0 m left        1.89  0.50/0.90  redye    4.20 darker, 0.57 bluer, 0.24 greener
        daylight  12 m right   0 m left        1.89  0.50/0.90  redye    4.20 darker, 0.57 bluer, 0.24 greener

        Cutting plan
        from  to  meters  use        lot
           0   4       4  off shade  -
           4  12       8  approve    1
        Total: 8 m approve, 0 m separate rooms, 4 m left over

        """,
    }
  })
}

test "a roll isn't approved by choosing the one lamp under which it passes" with scenarios {
  with_example("roll-showroom.csv", () => {
    expect run_command("{arguments} --under daylight") == CommandResult {
      exit_code: 4,
      stdout: """
        Verdict: redye
        Worst: 0 m right against master under showroom is 1.19 redder, 1.13 yellower, 0.58 lighter

        Largest differences
        lamp      from master  across roll
        daylight         0.01         0.02

        Worse under other lamps
        lamp      position    against  difference  limits     verdict         direction
        showroom  0 m left    master         1.49  1.00/1.50  separate rooms  1.12 redder, 1.05 yellower, 0.55 lighter
        showroom  0 m middle  master         1.53  1.00/1.50  redye           1.15 redder, 1.09 yellower, 0.57 lighter
        showroom  0 m right   master         1.58  1.00/1.50  redye           1.19 redder, 1.13 yellower, 0.58 lighter

        """,
    }
  })
}

test "one lamp's report leads with the failure that decided the verdict" with scenarios {
  with_example("roll-showroom.csv", () => {
    expect run_command("{arguments} --under halogen") == CommandResult {
      exit_code: 4,
      stdout: """
        Verdict: redye
        Worst: 0 m right against master under showroom is 1.19 redder, 1.13 yellower, 0.58 lighter

        Largest differences
        lamp     from master  across roll
        halogen         1.10         0.07

        Failures
        lamp     position    against  difference  limits     verdict         direction
        halogen  0 m left    master         1.03  1.00/1.50  separate rooms  0.60 redder, 0.11 bluer, 0.02 darker
        halogen  0 m middle  master         1.06  1.00/1.50  separate rooms  0.61 redder, 0.12 bluer, 0.02 darker
        halogen  0 m right   master         1.10  1.00/1.50  separate rooms  0.64 redder, 0.12 bluer, 0.02 darker

        Worse under other lamps
        lamp      position    against  difference  limits     verdict  direction
        showroom  0 m middle  master         1.53  1.00/1.50  redye    1.15 redder, 1.09 yellower, 0.57 lighter
        showroom  0 m right   master         1.58  1.00/1.50  redye    1.19 redder, 1.13 yellower, 0.58 lighter

        """,
    }
  })
}

test "a plan cuts out a flaw that the chosen lamp doesn't show" with scenarios {
  good = master_times(1.0)
  roll = roll_file([evenly("0", showroom_flaw(:middle)), evenly("6", good), evenly("12", good)])
  with_example("roll-good.csv", () => {
    write_file("roll", roll)
    expect run_command("{arguments} --under daylight --length 12 --cut 6 --max-gap 6")
      == CommandResult {
        exit_code: 4,
        stdout: """
          Verdict: redye
          Worst: 0 m left against 6 m left under showroom is 1.15 redder, 1.09 yellower, 0.57 lighter

          Largest differences
          lamp      from master  across roll
          daylight         0.01         0.01

          Worse under other lamps
          lamp      position     against   difference  limits  verdict  direction
          showroom  0 m left     6 m left        1.53  0.80    redye    1.15 redder, 1.09 yellower, 0.57 lighter
          showroom  0 m middle   6 m left        1.53  0.80    redye    1.15 redder, 1.09 yellower, 0.57 lighter
          showroom  0 m right    6 m left        1.53  0.80    redye    1.15 redder, 1.09 yellower, 0.57 lighter
          showroom  6 m left     0 m left        1.53  0.80    redye    1.15 greener, 1.09 bluer, 0.57 darker
          showroom  6 m middle   0 m left        1.53  0.80    redye    1.15 greener, 1.09 bluer, 0.57 darker
          showroom  6 m right    0 m left        1.53  0.80    redye    1.15 greener, 1.09 bluer, 0.57 darker
          showroom  12 m left    0 m left        1.53  0.80    redye    1.15 greener, 1.09 bluer, 0.57 darker
          showroom  12 m middle  0 m left        1.53  0.80    redye    1.15 greener, 1.09 bluer, 0.57 darker
          showroom  12 m right   0 m left        1.53  0.80    redye    1.15 greener, 1.09 bluer, 0.57 darker

          Cutting plan
          from  to  meters  use        lot
             0   6       6  off shade  -
             6  12       6  approve    1
          Total: 6 m approve, 0 m separate rooms, 6 m left over

          """,
      }
  })
}

test "a lamp that the buyer doesn't require gets no report, even if it has a table" with scenarios {
  with_example("roll-good.csv", () => {
    expect run_command("{arguments} --under Daylight")
      == refusal(`the buyer doesn't require lamp "Daylight"`)

    write_file("buyer", terms_without_halogen)
    expect run_command("{arguments} --under halogen")
      == refusal(`the buyer doesn't require lamp "halogen"`)
  })
}

test "a fault in the files is named before a lamp that isn't required" with scenarios {
  (file, text) = each(
    ("buyer", ""),
    ("roll", ""),
    ("roll", roll_file([evenly("0", thirds("0,0,0"))], first: 390)),
  )
  with_tool(() => {
    write_file(file, text)
    refused = run_command(arguments)
    expect refused.exit_code == 2
    expect run_command("{arguments} --under candle") == refused
  })
}

test "only one lamp can be chosen" with scenarios {
  with_example("roll-good.csv", () => {
    expect run_command("{arguments} --under daylight --under {each("halogen", "daylight")}")
      == refusal("--under was given twice (see --help)")
  })
}

// Returns the example's lamps in finer steps. Daylight and halogen are interpolated, and the
// showroom has a power of 1, with a line of 100 at each of `lines`.
fn fine_lamps(step: Int, lines: [Int]) -> Text {
  columns = List.filled_by(300 / step + 1, i => 400 + i * step)
  var text = "lamp," + columns.map(nanometers => "{nanometers}").join(",")
  for lamp in tables.read_lamps(example("lamps.csv"))[..2] {
    text.add("\n{lamp.name}")
    for nanometers in columns {
      below = lamp.power.values[(nanometers - 400) / 10]
      above = lamp.power.values[(nanometers - 400).ceil_div(10)]
      text.add(",{below + (above - below) * F64(nanometers % 10) / 10.0}")
    }
  }

  text + "\nshowroom," + columns.map(at => if lines.has(at) { "100" } else { "1" }).join(",")
}

test "a lamp's lines count, though they fall between the readings' wavelengths" with scenarios {
  with_example("roll-showroom.csv", () => {
    write_file("lamps", fine_lamps(5, [435, 545, 615]))
    expect run_command(arguments) == CommandResult {
      exit_code: 4,
      stdout: """
        Verdict: redye
        Worst: 0 m right against master under showroom is 1.36 yellower, 1.06 redder, 0.66 lighter

        Largest differences
        lamp      from master  across roll
        daylight         0.01         0.02
        halogen          1.10         0.07
        showroom         1.64         0.10

        Failures
        lamp      position    against  difference  limits     verdict         direction
        halogen   0 m left    master         1.03  1.00/1.50  separate rooms  0.60 redder, 0.11 bluer, 0.02 darker
        halogen   0 m middle  master         1.06  1.00/1.50  separate rooms  0.61 redder, 0.12 bluer, 0.02 darker
        halogen   0 m right   master         1.10  1.00/1.50  separate rooms  0.64 redder, 0.12 bluer, 0.02 darker
        showroom  0 m left    master         1.54  1.00/1.50  redye           1.27 yellower, 1.01 redder, 0.61 lighter
        showroom  0 m middle  master         1.58  1.00/1.50  redye           1.31 yellower, 1.03 redder, 0.63 lighter
        showroom  0 m right   master         1.64  1.00/1.50  redye           1.36 yellower, 1.06 redder, 0.66 lighter

        """,
    }
  })
}

test "a lamp whose finer step doesn't divide the readings' gets no verdict" with scenarios {
  with_example("roll-showroom.csv", () => {
    write_file("lamps", fine_lamps(4, [436, 544, 616]))
    expect run_command(arguments)
      == refusal("lamp daylight and the color weights have different wavelengths")
  })
}

const not_an_observer = "the color weights aren't an observer's"

test "weights with the y row pasted over x and z get no verdict" with scenarios {
  [header, _, y, _] = example("weights.csv").lines() else panic("it has three rows")
  with_example("roll-showroom.csv", () => {
    write_file("weights", [header, y.replace("y", "x"), y, y.replace("y", "z")].join("\n"))
    expect run_command(arguments)
      == refusal("{not_an_observer}: z must peak at a shorter wavelength than y, and y than x")
  })
}

test "weights with daylight multiplied in get no verdict" with scenarios {
  daylight = tables.read_lamps(example("lamps.csv"))[0].power.values
  weights = tables.read_weights(example("weights.csv"))
  var text: Text = example("weights.csv").lines()[0]
  for (label, row) in [("x", weights.x), ("y", weights.y), ("z", weights.z)] {
    text.add("\n{label}")
    for i, value in row.values { text.add(",{(value * daylight[i] / 100.0).to_fixed(4)}") }
  }

  with_example("roll-showroom.csv", () => {
    write_file("weights", text)
    expect run_command(arguments) == refusal(
      "{not_an_observer}: the smallest of the three rows' sums must be at least 97% of the largest"
    )
  })
}

// Returns the values of the examples' master, each multiplied by `factor`.
fn master_times(factor: F64) -> Text {
  values = tables.read_master(example("master.csv")).values
  values.map(value => (value * factor).to_fixed(4)).join(",")
}

// Returns a reading of roll-showroom.csv, which matches the examples' master only in daylight.
fn showroom_flaw(lane: Lane) -> Text {
  example("roll-showroom.csv").lines()[1 + Int(lane)].trim_prefix("0,{lane.name},")
}

test "the worst failure leads with the light spot, and not with a good reading" with scenarios {
  good = master_times(1.0)
  roll = roll_file([evenly("0", good), across("4", master_times(1.2), good, good)])
  with_example("roll-good.csv", () => {
    write_file("roll", roll)
    expect run_command(arguments) == CommandResult {
      exit_code: 4,
      stdout: """
        Verdict: redye
        Worst: 4 m left against 0 m left under daylight is 4.51 lighter, 0.62 yellower, 0.25 redder

        Largest differences
        lamp      from master  across roll
        daylight         2.03         2.03
        halogen          2.06         2.06
        showroom         2.05         2.05

        Failures
        lamp      position    against   difference  limits     verdict  direction
        daylight  4 m left    master          2.03  0.80/1.20  redye    4.51 lighter, 0.62 yellower, 0.25 redder
        daylight  0 m left    4 m left        2.03  0.50/0.90  redye    4.51 darker, 0.62 bluer, 0.25 greener
        daylight  0 m middle  4 m left        2.03  0.50/0.90  redye    4.51 darker, 0.62 bluer, 0.25 greener
        daylight  0 m right   4 m left        2.03  0.50/0.90  redye    4.51 darker, 0.62 bluer, 0.25 greener
        daylight  4 m left    0 m left        2.03  0.50/0.90  redye    4.51 lighter, 0.62 yellower, 0.25 redder
        daylight  4 m middle  4 m left        2.03  0.50/0.90  redye    4.51 darker, 0.62 bluer, 0.25 greener
        daylight  4 m right   4 m left        2.03  0.50/0.90  redye    4.51 darker, 0.62 bluer, 0.25 greener
        halogen   4 m left    master          2.06  1.00/1.50  redye    4.58 lighter, 0.70 yellower, 0.40 redder
        halogen   0 m left    4 m left        2.06  0.80       redye    4.58 darker, 0.70 bluer, 0.40 greener
        halogen   0 m middle  4 m left        2.06  0.80       redye    4.58 darker, 0.70 bluer, 0.40 greener
        halogen   0 m right   4 m left        2.06  0.80       redye    4.58 darker, 0.70 bluer, 0.40 greener
        halogen   4 m left    0 m left        2.06  0.80       redye    4.58 lighter, 0.70 yellower, 0.40 redder
        halogen   4 m middle  4 m left        2.06  0.80       redye    4.58 darker, 0.70 bluer, 0.40 greener
        halogen   4 m right   4 m left        2.06  0.80       redye    4.58 darker, 0.70 bluer, 0.40 greener
        showroom  4 m left    master          2.05  1.00/1.50  redye    4.55 lighter, 0.73 yellower, 0.27 redder
        showroom  0 m left    4 m left        2.05  0.80       redye    4.55 darker, 0.73 bluer, 0.27 greener
        showroom  0 m middle  4 m left        2.05  0.80       redye    4.55 darker, 0.73 bluer, 0.27 greener
        showroom  0 m right   4 m left        2.05  0.80       redye    4.55 darker, 0.73 bluer, 0.27 greener
        showroom  4 m left    0 m left        2.05  0.80       redye    4.55 lighter, 0.73 yellower, 0.27 redder
        showroom  4 m middle  4 m left        2.05  0.80       redye    4.55 darker, 0.73 bluer, 0.27 greener
        showroom  4 m right   4 m left        2.05  0.80       redye    4.55 darker, 0.73 bluer, 0.27 greener

        """,
    }
  })
}

test "a lamp that earns the verdict keeps its worst failure, and a plan comes last" with scenarios {
  roll = roll_file([
    evenly("0", master_times(1.0)),
    evenly("4", master_times(1.0)),
    across("8", showroom_flaw(:right), master_times(1.045), master_times(0.945)),
  ])

  with_example("roll-good.csv", () => {
    write_file("roll", roll)
    expect run_command("{arguments} --length 8 --cut 4 --under daylight") == CommandResult {
      exit_code: 4,
      stdout: """
        Verdict: redye
        Worst: 8 m right against 8 m middle under daylight is 2.41 darker, 0.33 bluer, 0.13 greener

        Largest differences
        lamp      from master  across roll
        daylight         0.61         1.09

        Failures
        lamp      position    against     difference  limits     verdict         direction
        daylight  0 m left    8 m right         0.61  0.50/0.90  separate rooms  1.35 lighter, 0.19 yellower, 0.07 redder
        daylight  0 m middle  8 m right         0.61  0.50/0.90  separate rooms  1.35 lighter, 0.19 yellower, 0.07 redder
        daylight  0 m right   8 m right         0.61  0.50/0.90  separate rooms  1.35 lighter, 0.19 yellower, 0.07 redder
        daylight  4 m left    8 m right         0.61  0.50/0.90  separate rooms  1.35 lighter, 0.19 yellower, 0.07 redder
        daylight  4 m middle  8 m right         0.61  0.50/0.90  separate rooms  1.35 lighter, 0.19 yellower, 0.07 redder
        daylight  4 m right   8 m right         0.61  0.50/0.90  separate rooms  1.35 lighter, 0.19 yellower, 0.07 redder
        daylight  8 m left    8 m right         0.61  0.50/0.90  separate rooms  1.34 lighter, 0.19 yellower, 0.07 redder
        daylight  8 m middle  8 m right         1.09  0.50/0.90  redye           2.41 lighter, 0.33 yellower, 0.13 redder
        daylight  8 m right   8 m middle        1.09  0.50/0.90  redye           2.41 darker, 0.33 bluer, 0.13 greener

        Worse under other lamps
        lamp      position    against    difference  limits  verdict  direction
        showroom  0 m left    8 m left         1.58  0.80    redye    1.19 greener, 1.13 bluer, 0.58 darker
        showroom  0 m middle  8 m left         1.58  0.80    redye    1.19 greener, 1.13 bluer, 0.58 darker
        showroom  0 m right   8 m left         1.58  0.80    redye    1.19 greener, 1.13 bluer, 0.58 darker
        showroom  4 m left    8 m left         1.58  0.80    redye    1.19 greener, 1.13 bluer, 0.58 darker
        showroom  4 m middle  8 m left         1.58  0.80    redye    1.19 greener, 1.13 bluer, 0.58 darker
        showroom  4 m right   8 m left         1.58  0.80    redye    1.19 greener, 1.13 bluer, 0.58 darker
        showroom  8 m left    8 m right        1.88  0.80    redye    1.94 lighter, 1.35 yellower, 1.26 redder

        Cutting plan
        from  to  meters  use        lot
           0   4       4  approve    1
           4   8       4  off shade  -
        Total: 4 m approve, 0 m separate rooms, 4 m left over

        """,
    }
  })
}
