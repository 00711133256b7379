// The option --under.
import server/scenarios { CommandResult, run_command, write_file }
import ./helpers {
  across, arguments, evenly, master_times, refusal, roll_file, showroom_flaw, terms_without_halogen,
  thirds, with_example, with_tool,
}

// This is about 4.2 lighter than the examples' master.
const too_light = "0.2043,0.2055,0.2074,0.2100,0.2135,0.2180,0.2237,0.2302,0.2373,"
  + "0.2444,0.2512,0.2572,0.2625,0.2674,0.2721,0.2775,0.2841,0.2924,0.3021,0.3126,"
  + "0.3223,0.3305,0.3371,0.3430,0.3497,0.3588,0.3723,0.3914,0.4145,0.4375,0.4562"

test "one lamp's report has just its row, in columns that are only as wide as it needs"
    with scenarios {
  with_example("roll-good.csv", () => {
    expect run_command("{arguments} --under halogen") == CommandResult {
      exit_code: 0,
      stdout: """
        Verdict: approve

        Largest differences
        lamp     from master  across roll
        halogen         0.24         0.40

        """,
    }
  })
}

test "one lamp's report has its failures across the roll" with scenarios {
  with_example("roll-edges.csv", () => {
    expect run_command("{arguments} --under daylight") == CommandResult {
      exit_code: 3,
      stdout: """
        Verdict: approve for separate rooms
        Worst: 30 m right against 30 m left under daylight is 1.63 darker, 0.22 bluer, 0.09 greener

        Largest differences
        lamp      from master  across roll
        daylight         0.38         0.74

        Failures
        lamp      position    against     difference  limits     verdict         direction
        daylight  30 m left   30 m right        0.74  0.50/0.90  separate rooms  1.63 lighter, 0.22 yellower, 0.09 redder
        daylight  30 m right  30 m left         0.74  0.50/0.90  separate rooms  1.63 darker, 0.22 bluer, 0.09 greener

        """,
    }
  })
}

test "one lamp's report leaves out another lamp's failures" with scenarios {
  with_example("roll-showroom.csv", () => {
    expect run_command("{arguments} --under showroom") == CommandResult {
      exit_code: 4,
      stdout: """
        Verdict: redye
        Worst: 0 m right against master under showroom is 1.19 redder, 1.13 yellower, 0.58 lighter

        Largest differences
        lamp      from master  across roll
        showroom         1.58         0.10

        Failures
        lamp      position    against  difference  limits     verdict         direction
        showroom  0 m left    master         1.49  1.00/1.50  separate rooms  1.12 redder, 1.05 yellower, 0.55 lighter
        showroom  0 m middle  master         1.53  1.00/1.50  redye           1.15 redder, 1.09 yellower, 0.57 lighter
        showroom  0 m right   master         1.58  1.00/1.50  redye           1.19 redder, 1.13 yellower, 0.58 lighter

        """,
    }
  })
}

test "a light spot is listed under just the chosen lamp" with scenarios {
  good = "0.1741,0.1751,0.1768,0.1790,0.1819,0.1857,0.1906,0.1962,0.2022,"
    + "0.2083,0.2140,0.2192,0.2237,0.2279,0.2319,0.2365,0.2421,0.2492,0.2575,0.2664,"
    + "0.2746,0.2816,0.2873,0.2923,0.2980,0.3057,0.3173,0.3335,0.3532,0.3728,0.3888"

  with_example("roll-good.csv", () => {
    write_file("roll", roll_file([across("0", too_light, good, good), evenly("12.5", good)]))
    expect run_command("{arguments} --under halogen") == CommandResult {
      exit_code: 4,
      stdout: """
        Verdict: redye
        Worst: 0 m left against 0 m middle under halogen is 4.02 lighter, 0.61 yellower, 0.35 redder

        Largest differences
        lamp     from master  across roll
        halogen         1.92         1.81

        Failures
        lamp     position       against     difference  limits     verdict  direction
        halogen  0 m left       master            1.92  1.00/1.50  redye    4.26 lighter, 0.65 yellower, 0.37 redder
        halogen  0 m left       0 m middle        1.81  0.80       redye    4.02 lighter, 0.61 yellower, 0.35 redder
        halogen  0 m middle     0 m left          1.81  0.80       redye    4.02 darker, 0.61 bluer, 0.35 greener
        halogen  0 m right      0 m left          1.81  0.80       redye    4.02 darker, 0.61 bluer, 0.35 greener
        halogen  12.5 m left    0 m left          1.81  0.80       redye    4.02 darker, 0.61 bluer, 0.35 greener
        halogen  12.5 m middle  0 m left          1.81  0.80       redye    4.02 darker, 0.61 bluer, 0.35 greener
        halogen  12.5 m right   0 m left          1.81  0.80       redye    4.02 darker, 0.61 bluer, 0.35 greener

        """,
    }
  })
}

test "a roll isn't approved by choosing the one lamp under which it passes" with scenarios {
  with_example("roll-showroom.csv", () => {
    expect run_command("{arguments} --under daylight") == CommandResult {
      exit_code: 4,
      stdout: """
        Verdict: redye
        Worst: 0 m right against master under showroom is 1.19 redder, 1.13 yellower, 0.58 lighter

        Largest differences
        lamp      from master  across roll
        daylight         0.01         0.02

        Worse under other lamps
        lamp      position    against  difference  limits     verdict         direction
        showroom  0 m left    master         1.49  1.00/1.50  separate rooms  1.12 redder, 1.05 yellower, 0.55 lighter
        showroom  0 m middle  master         1.53  1.00/1.50  redye           1.15 redder, 1.09 yellower, 0.57 lighter
        showroom  0 m right   master         1.58  1.00/1.50  redye           1.19 redder, 1.13 yellower, 0.58 lighter

        """,
    }
  })
}

test "one lamp's report names opposite errors that fail only under another" with scenarios {
  with_example("roll-edges.csv", () => {
    expect run_command("{arguments} --under halogen") == CommandResult {
      exit_code: 3,
      stdout: """
        Verdict: approve for separate rooms
        Worst: 30 m right against 30 m left under daylight is 1.63 darker, 0.22 bluer, 0.09 greener

        Largest differences
        lamp     from master  across roll
        halogen         0.38         0.75

        Worse under other lamps
        lamp      position    against     difference  limits     verdict         direction
        daylight  30 m left   30 m right        0.74  0.50/0.90  separate rooms  1.63 lighter, 0.22 yellower, 0.09 redder
        daylight  30 m right  30 m left         0.74  0.50/0.90  separate rooms  1.63 darker, 0.22 bluer, 0.09 greener

        """,
    }
  })
}

test "one lamp's report leads with the failure that decided the verdict" with scenarios {
  with_example("roll-showroom.csv", () => {
    expect run_command("{arguments} --under halogen") == CommandResult {
      exit_code: 4,
      stdout: """
        Verdict: redye
        Worst: 0 m right against master under showroom is 1.19 redder, 1.13 yellower, 0.58 lighter

        Largest differences
        lamp     from master  across roll
        halogen         1.10         0.07

        Failures
        lamp     position    against  difference  limits     verdict         direction
        halogen  0 m left    master         1.03  1.00/1.50  separate rooms  0.60 redder, 0.11 bluer, 0.02 darker
        halogen  0 m middle  master         1.06  1.00/1.50  separate rooms  0.61 redder, 0.12 bluer, 0.02 darker
        halogen  0 m right   master         1.10  1.00/1.50  separate rooms  0.64 redder, 0.12 bluer, 0.02 darker

        Worse under other lamps
        lamp      position    against  difference  limits     verdict  direction
        showroom  0 m middle  master         1.53  1.00/1.50  redye    1.15 redder, 1.09 yellower, 0.57 lighter
        showroom  0 m right   master         1.58  1.00/1.50  redye    1.19 redder, 1.13 yellower, 0.58 lighter

        """,
    }
  })
}

test "a plan follows one lamp's report" with scenarios {
  good = master_times(1.0)
  roll =
    roll_file([evenly("0", too_light), evenly("4", good), evenly("8", good), evenly("12", good)])
  with_example("roll-good.csv", () => {
    write_file("roll", roll)
    expect run_command("{arguments} --length 12 --cut 8 --under daylight") == CommandResult {
      exit_code: 4,
      stdout: """
        Verdict: redye
        Worst: 0 m left against 4 m left under daylight is 4.20 lighter, 0.57 yellower, 0.24 redder

        Largest differences
        lamp      from master  across roll
        daylight         1.89         1.89

        Failures
        lamp      position     against   difference  limits     verdict  direction
        daylight  0 m left     master          1.89  0.80/1.20  redye    4.20 lighter, 0.57 yellower, 0.24 redder
        daylight  0 m middle   master          1.89  0.80/1.20  redye    4.20 lighter, 0.57 yellower, 0.24 redder
        daylight  0 m right    master          1.89  0.80/1.20  redye    4.20 lighter, 0.57 yellower, 0.24 redder
        daylight  0 m left     4 m left        1.89  0.50/0.90  redye    4.20 lighter, 0.57 yellower, 0.24 redder
        daylight  0 m middle   4 m left        1.89  0.50/0.90  redye    4.20 lighter, 0.57 yellower, 0.24 redder
        daylight  0 m right    4 m left        1.89  0.50/0.90  redye    4.20 lighter, 0.57 yellower, 0.24 redder
        daylight  4 m left     0 m left        1.89  0.50/0.90  redye    4.20 darker, 0.57 bluer, 0.24 greener
        daylight  4 m middle   0 m left        1.89  0.50/0.90  redye    4.20 darker, 0.57 bluer, 0.24 greener
        daylight  4 m right    0 m left        1.89  0.50/0.90  redye    4.20 darker, 0.57 bluer, 0.24 greener
        daylight  8 m left     0 m left        1.89  0.50/0.90  redye    4.20 darker, 0.57 bluer, 0.24 greener
        daylight  8 m middle   0 m left        1.89  0.50/0.90  redye    4.20 darker, 0.57 bluer, 0.24 greener
        daylight  8 m right    0 m left        1.89  0.50/0.90  redye    4.20 darker, 0.57 bluer, 0.24 greener
        daylight  12 m left    0 m left        1.89  0.50/0.90  redye    4.20 darker, 0.57 bluer, 0.24 greener
        daylight  12 m middle  0 m left        1.89  0.50/0.90  redye    4.20 darker, 0.57 bluer, 0.24 greener
        daylight  12 m right   0 m left        1.89  0.50/0.90  redye    4.20 darker, 0.57 bluer, 0.24 greener

        Cutting plan
        from  to  meters  use        lot
           0   4       4  off shade  -
           4  12       8  approve    1
        Total: 8 m approve, 0 m separate rooms, 4 m left over

        """,
    }
  })
}

test "a plan cuts out a flaw that the chosen lamp doesn't show" with scenarios {
  good = master_times(1.0)
  roll = roll_file([evenly("0", showroom_flaw(:middle)), evenly("6", good), evenly("12", good)])
  with_example("roll-good.csv", () => {
    write_file("roll", roll)
    expect run_command("{arguments} --under daylight --length 12 --cut 6 --max-gap 6")
      == CommandResult {
        exit_code: 4,
        stdout: """
          Verdict: redye
          Worst: 0 m left against 6 m left under showroom is 1.15 redder, 1.09 yellower, 0.57 lighter

          Largest differences
          lamp      from master  across roll
          daylight         0.01         0.01

          Worse under other lamps
          lamp      position     against   difference  limits  verdict  direction
          showroom  0 m left     6 m left        1.53  0.80    redye    1.15 redder, 1.09 yellower, 0.57 lighter
          showroom  0 m middle   6 m left        1.53  0.80    redye    1.15 redder, 1.09 yellower, 0.57 lighter
          showroom  0 m right    6 m left        1.53  0.80    redye    1.15 redder, 1.09 yellower, 0.57 lighter
          showroom  6 m left     0 m left        1.53  0.80    redye    1.15 greener, 1.09 bluer, 0.57 darker
          showroom  6 m middle   0 m left        1.53  0.80    redye    1.15 greener, 1.09 bluer, 0.57 darker
          showroom  6 m right    0 m left        1.53  0.80    redye    1.15 greener, 1.09 bluer, 0.57 darker
          showroom  12 m left    0 m left        1.53  0.80    redye    1.15 greener, 1.09 bluer, 0.57 darker
          showroom  12 m middle  0 m left        1.53  0.80    redye    1.15 greener, 1.09 bluer, 0.57 darker
          showroom  12 m right   0 m left        1.53  0.80    redye    1.15 greener, 1.09 bluer, 0.57 darker

          Cutting plan
          from  to  meters  use        lot
             0   6       6  off shade  -
             6  12       6  approve    1
          Total: 6 m approve, 0 m separate rooms, 6 m left over

          """,
      }
  })
}

test "a lamp that earns the verdict keeps its worst failure, and a plan comes last" with scenarios {
  roll = roll_file([
    evenly("0", master_times(1.0)),
    evenly("4", master_times(1.0)),
    across("8", showroom_flaw(:right), master_times(1.045), master_times(0.945)),
  ])

  with_example("roll-good.csv", () => {
    write_file("roll", roll)
    expect run_command("{arguments} --length 8 --cut 4 --under daylight") == CommandResult {
      exit_code: 4,
      stdout: """
        Verdict: redye
        Worst: 8 m right against 8 m middle under daylight is 2.41 darker, 0.33 bluer, 0.13 greener

        Largest differences
        lamp      from master  across roll
        daylight         0.61         1.09

        Failures
        lamp      position    against     difference  limits     verdict         direction
        daylight  0 m left    8 m right         0.61  0.50/0.90  separate rooms  1.35 lighter, 0.19 yellower, 0.07 redder
        daylight  0 m middle  8 m right         0.61  0.50/0.90  separate rooms  1.35 lighter, 0.19 yellower, 0.07 redder
        daylight  0 m right   8 m right         0.61  0.50/0.90  separate rooms  1.35 lighter, 0.19 yellower, 0.07 redder
        daylight  4 m left    8 m right         0.61  0.50/0.90  separate rooms  1.35 lighter, 0.19 yellower, 0.07 redder
        daylight  4 m middle  8 m right         0.61  0.50/0.90  separate rooms  1.35 lighter, 0.19 yellower, 0.07 redder
        daylight  4 m right   8 m right         0.61  0.50/0.90  separate rooms  1.35 lighter, 0.19 yellower, 0.07 redder
        daylight  8 m left    8 m right         0.61  0.50/0.90  separate rooms  1.34 lighter, 0.19 yellower, 0.07 redder
        daylight  8 m middle  8 m right         1.09  0.50/0.90  redye           2.41 lighter, 0.33 yellower, 0.13 redder
        daylight  8 m right   8 m middle        1.09  0.50/0.90  redye           2.41 darker, 0.33 bluer, 0.13 greener

        Worse under other lamps
        lamp      position    against    difference  limits  verdict  direction
        showroom  0 m left    8 m left         1.58  0.80    redye    1.19 greener, 1.13 bluer, 0.58 darker
        showroom  0 m middle  8 m left         1.58  0.80    redye    1.19 greener, 1.13 bluer, 0.58 darker
        showroom  0 m right   8 m left         1.58  0.80    redye    1.19 greener, 1.13 bluer, 0.58 darker
        showroom  4 m left    8 m left         1.58  0.80    redye    1.19 greener, 1.13 bluer, 0.58 darker
        showroom  4 m middle  8 m left         1.58  0.80    redye    1.19 greener, 1.13 bluer, 0.58 darker
        showroom  4 m right   8 m left         1.58  0.80    redye    1.19 greener, 1.13 bluer, 0.58 darker
        showroom  8 m left    8 m right        1.88  0.80    redye    1.94 lighter, 1.35 yellower, 1.26 redder

        Cutting plan
        from  to  meters  use        lot
           0   4       4  approve    1
           4   8       4  off shade  -
        Total: 4 m approve, 0 m separate rooms, 4 m left over

        """,
    }
  })
}

test "a lamp that the buyer doesn't require gets no report, even if it has a table" with scenarios {
  with_example("roll-good.csv", () => {
    expect run_command("{arguments} --under Daylight")
      == refusal(`the buyer doesn't require lamp "Daylight"`)

    write_file("buyer", terms_without_halogen)
    expect run_command("{arguments} --under halogen")
      == refusal(`the buyer doesn't require lamp "halogen"`)
  })
}

test "a fault in the files is named before a lamp that isn't required" with scenarios {
  (file, text) = each(
    ("buyer", ""),
    ("roll", ""),
    ("roll", roll_file([evenly("0", thirds("0,0,0"))], first: 390)),
  )
  with_tool(() => {
    write_file(file, text)
    refused = run_command(arguments)
    expect refused.exit_code == 2
    expect run_command("{arguments} --under candle") == refused
  })
}

test "only one lamp can be chosen" with scenarios {
  with_example("roll-good.csv", () => {
    expect run_command("{arguments} --under daylight --under {each("halogen", "daylight")}")
      == refusal("--under was given twice (see --help)")
  })
}
