// These tests run the real main on a simulated machine. Those of each feature are in command/.
import server/scenarios { run_command, start_command, write_file }
import ./command/helpers {
  arguments, evenly, refusal, roll_file, sheet, thirds, wavelengths, with_tool,
}

test "each verdict has its own exit code" with scenarios {
  // The cube roots are 0.5, 0.51 and 0.49.
  (values, code, opening) = each(
    ("0.125,0.125,0.125", 0, "Verdict: approve\n\n"),
    (
      "0.132651,0.132651,0.132651",
      3,
      "Verdict: approve for separate rooms\nWorst: 0 m left against master under shop is 1.16 lighter\n",
    ),
    (
      "0.132651,0.125,0.117649",
      4,
      "Verdict: redye\nWorst: 0 m left against master under shop is 5.00 greener, 2.00 bluer\n",
    ),
  )

  with_tool(() => {
    write_file("roll", roll_file([evenly("0", thirds(values))]))
    run = run_command(arguments)
    expect run.exit_code == code and run.stderr == ""
    expect run.stdout.starts_with(opening)
  })
}

test "bad input gets a message and no verdict" with scenarios {
  (file, text, message) = each(
    ("roll", sheet("meters,lane", [("0,left", "0,0,0")]), "roll: there's no reading at 0 m middle"),
    (
      "roll",
      roll_file([evenly("0", thirds("0,0,0"))], first: 390),
      "the reading at 0 m left and the master have different wavelengths",
    ),
    (
      "master",
      sheet("sample", [("M-1", "12.5,12.5,12.5")]),
      "master: line 2: a reflectance is above 2; write 18% as 0.18",
    ),
    (
      "master",
      "sample,{wavelengths(36)},760\nM-1,{thirds("0,0,0")},0",
      "the master and the lamps have different wavelengths",
    ),
    (
      "lamps",
      sheet("lamp", [("D65", "1,1,1")]),
      "the buyer requires lamp shop, which has no table",
    ),
    (
      "lamps",
      "lamp,{wavelengths(36)},760\nshop,{thirds("1,1,1")},1",
      "lamp shop and the color weights have different wavelengths",
    ),
    (
      "lamps",
      sheet("lamp", [("shop", "1,1,1"), ("shop", "1,2,3")]),
      "lamp shop has more than one table",
    ),
    (
      "lamps",
      sheet("lamp", [("shop", "0,1,1")]),
      "under lamp shop, a white's X, Y or Z is zero or out of range",
    ),
    ("weights", "", "weights: the file is empty"),
    ("buyer", `{"formula": "cielab", "requirements": []}`, "buyer: must require at least one lamp"),
  )

  with_tool(() => {
    write_file(file, text)
    expect run_command(arguments) == refusal(message)
  })
}

test "an option that's given twice gets no verdict" with scenarios {
  option = each("master", "lamps", "weights", "buyer")
  with_tool(() => {
    expect run_command("{arguments} --{option} {option}")
      == refusal("--{option} was given twice (see --help)")
  })
}

test "a missing file or option gets no verdict" with scenarios {
  with_tool(() => {
    expect run_command(arguments.replace("roll", "lost"))
      == refusal(`"lost": no such file or folder`)
    expect run_command("roll").exit_code == 2
    expect run_command("--help").stdout.contains("usage")
  })
}

test "a report that's lost doesn't count as an approval" with scenarios {
  with_tool(() => {
    process = start_command(arguments)
    process.close_output()
    expect process.wait_for_exit(1m) == 2
  })
}
