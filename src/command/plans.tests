// The options --cut and --max-gap.
import server/scenarios { CommandResult, run_command, write_file }
import ./helpers {
  across, arguments, evenly, master_times, refusal, roll_file, sheet, showroom_flaw,
  terms_without_halogen, thirds, wavelengths, with_example, with_tool,
}

const gray_terms = """
  \{"formula": "cielab", "requirements": [\{
    "lamp": "shop",
    "from_master": \{"approve": 1.05, "separate_rooms": 2.05},
    "across_roll": \{"approve": 0.55, "separate_rooms": 1.05}
  }]}
  """

fn flat(level: Str) -> Text { thirds("{level},{level},{level}") }

// The master is a gray whose L* is 50.
fn with_gray_master(scene: fn()) {
  with_tool(() => {
    write_file("master", sheet("sample", [("M-1", "0.184187,0.184187,0.184187")]))
    write_file("buyer", gray_terms)
    scene()
  })
}

// The plan has to follow the whole roll's own report, and keep its exit code.
fn expect_plan(length: Str, cut_options: Str, exit_code: Int, plan: Str) {
  uncut = run_command("{arguments} --length {length}")
  expect uncut.exit_code == exit_code
  expect run_command("{arguments} --length {length} {cut_options}")
    == CommandResult { ..uncut, stdout: "{uncut.stdout}\n{plan}" }
}

test "a light start is cut off" with scenarios {
  roll = roll_file([
    evenly("0", flat("0.210462")),
    evenly("2", flat("0.20592")),
    evenly("4", flat("0.184187")),
    evenly("8", flat("0.184187")),
    evenly("12", flat("0.184187")),
  ])

  with_gray_master(() => {
    write_file("roll", roll)
    expect_plan("12", "--cut 5", 4, """
      Cutting plan
      from  to  meters  use        lot
         0   4       4  off shade  -
         4  12       8  approve    1
      Total: 8 m approve, 0 m separate rooms, 4 m left over

      """)
  })
}

test "a drifting roll is cut into two lots" with scenarios {
  roll = roll_file([
    evenly("0", flat("0.180032")),
    evenly("5", flat("0.182101")),
    evenly("10", flat("0.184187")),
    evenly("15", flat("0.184187")),
    evenly("20", flat("0.186287")),
    evenly("25", flat("0.188404")),
  ])

  with_gray_master(() => {
    write_file("roll", roll)
    expect_plan("25", "--cut 10", 3, """
      Cutting plan
      from  to  meters  use      lot
         0  15      15  approve  1
        15  25      10  approve  2
      Total: 25 m approve, 0 m separate rooms, 0 m left over

      """)
  })
}

test "a good roll's unread stretches are left over, whatever its rows' order" with scenarios {
  roll = roll_file([
    evenly("27", flat("0.184187")),
    evenly("20.125", flat("0.184187")),
    evenly("15", flat("0.184187")),
    evenly("12.625", flat("0.184187")),
    evenly("7.5", flat("0.184187")),
    evenly("5", flat("0.184187")),
    evenly("0", flat("0.184187")),
  ])

  with_gray_master(() => {
    write_file("roll", roll)
    expect_plan("27", "--cut 7.5", 0, """
      Cutting plan
        from      to  meters  use        lot
           0     7.5     7.5  approve    1
         7.5  12.625   5.125  unread     -
      12.625      15   2.375  too short  -
          15      27      12  unread     -
      Total: 7.5 m approve, 0 m separate rooms, 19.5 m left over

      """)
  })
}

test "a wider gap can be allowed, and a piece can be for separate rooms" with scenarios {
  roll = roll_file([
    evenly("0", flat("0.190966")),
    evenly("2", flat("0.187556")),
    evenly("6", flat("0.184187")),
    evenly("10", flat("0.184187")),
    evenly("20", flat("0.184187")),
    evenly("30", flat("0.184187")),
  ])

  with_gray_master(() => {
    write_file("roll", roll)
    expect_plan("30", "--cut 10 --max-gap 10", 3, """
      Cutting plan
      from  to  meters  use             lot
         0  10      10  separate rooms  -
        10  30      20  approve         1
      Total: 20 m approve, 10 m separate rooms, 0 m left over

      """)
  })
}

test "a later piece goes back to an earlier lot" with scenarios {
  roll = roll_file([
    evenly("0", flat("0.184187")),
    evenly("4", flat("0.184187")),
    across("5", flat("0.190109"), flat("0.184187"), flat("0.178388")),
    evenly("6", flat("0.187556")),
    evenly("10", flat("0.187556")),
    evenly("11", flat("0.210462")),
    evenly("12", flat("0.180858")),
    evenly("16", flat("0.180858")),
    evenly("17", flat("0.210462")),
    evenly("18", flat("0.184187")),
    evenly("22", flat("0.184187")),
  ])

  with_gray_master(() => {
    write_file("roll", roll)
    expect_plan("22", "--cut 4", 4, """
      Cutting plan
      from  to  meters  use        lot
         0   4       4  approve    1
         4   6       2  off shade  -
         6  10       4  approve    1
        10  12       2  off shade  -
        12  16       4  approve    2
        16  18       2  off shade  -
        18  22       4  approve    1
      Total: 16 m approve, 0 m separate rooms, 6 m left over

      """)
  })
}

test "a flaw that only one lamp shows at one edge is cut out" with scenarios {
  good = master_times(1.0)
  roll = roll_file(["0", "3", "6", "8", "10", "14", "18"].map(meters => {
    across(meters, good, good, if meters == "8" { showroom_flaw(:middle) } else { good })
  }))

  with_example("roll-showroom.csv", () => {
    write_file("buyer", terms_without_halogen)
    write_file("roll", roll)
    expect_plan("18", "--cut 7", 4, """
      Cutting plan
      from  to  meters  use        lot
         0   6       6  too short  -
         6  10       4  off shade  -
        10  18       8  approve    1
      Total: 8 m approve, 0 m separate rooms, 10 m left over

      """)
  })
}

test "a roll of 0 m has an empty plan, after a failure too small for a direction" with scenarios {
  gray = List.filled(31, "0.125").join(",")
  lighter = List.filled(31, "0.12502").join(",")
  terms = `{"formula": "cielab", "requirements": [{"lamp": "daylight",`
    + `"from_master": {"approve": 0, "separate_rooms": 0.5}, "across_roll": {"approve": 0.5}}]}`

  with_example("roll-good.csv", () => {
    write_file("master", "sample,{wavelengths(31)}\ngray,{gray}\n")
    write_file("roll", roll_file([across("0", gray, lighter, gray)]))
    write_file("buyer", terms)
    expect run_command("{arguments} --length 0 --cut 1") == CommandResult {
      exit_code: 3,
      stdout: """
        Verdict: approve for separate rooms
        Worst: 0 m middle against master under daylight is off by under 0.01 each way

        Largest differences
        lamp      from master  across roll
        daylight         0.01         0.01

        Failures
        lamp      position    against  difference  limits     verdict         direction
        daylight  0 m middle  master         0.01  0.00/0.50  separate rooms  off by under 0.01 each way

        Cutting plan
        from  to  meters  use  lot
        Total: 0 m approve, 0 m separate rooms, 0 m left over

        """,
    }
  })
}

test "an option for cutting that lacks the one it needs gets no report" with scenarios {
  (options, message) = each(
    ("--cut 5", "--cut needs --length"),
    ("--cut 5 --max-gap 5", "--cut needs --length"),
    ("--length 0 --max-gap 5", "--max-gap needs --cut"),
    ("--max-gap 5", "--max-gap needs --cut"),
  )

  with_tool(() => {
    expect run_command("{arguments} {options}") == refusal("{message} (see --help)")
  })
}

test "a cut or a gap that isn't one distance above 0 gets no report" with scenarios {
  (others, option) = each(("--length 0", "--cut"), ("--length 0 --cut 1", "--max-gap"))
  value = each(" 0", " 0.000", " -1", " 0.0001", " 5m", " 5,0", " NaN", "=", "", " 5 {option} 5")
  with_tool(() => {
    expect run_command("{arguments} {others} {option} 0.001").exit_code == 0
    run = run_command("{arguments} {others} {option}{value}")
    expect run.exit_code == 2 and run.stdout == "" and run.stderr.starts_with("shade: {option} ")
  })
}
