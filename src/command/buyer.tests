// The buyer's file.
import server/scenarios { run_command, write_file }
import ./helpers { across, arguments, example, refusal, roll_file, wavelengths, with_example }

test "opposite tints on a gray can't slip through on a chroma weight below 1" with scenarios {
  // In daylight, these are 0.3 redder and 0.3 greener than the gray.
  redder = "0.2,0.2,0.2,0.2,0.19999,0.19998,0.19995,0.19989,0.19979,0.19962,0.19942,"
    + "0.1992,0.19904,0.19899,0.19907,0.19929,0.19961,0.20001,0.20047,0.20095,0.2014,0.20173,"
    + "0.20185,0.20175,0.20145,0.20106,0.20068,0.20039,0.2002,0.20009,0.20003"
  greener = "0.2,0.2,0.2,0.2,0.20001,0.20002,0.20005,0.20011,0.20021,0.20038,0.20058,"
    + "0.2008,0.20096,0.20101,0.20093,0.20071,0.20039,0.19999,0.19953,0.19905,0.1986,0.19827,"
    + "0.19815,0.19825,0.19855,0.19894,0.19932,0.19961,0.1998,0.19991,0.19997"
  gray = List.filled(31, "0.2").join(",")
  terms = `{"formula": {"cmc": {"lightness": 2, "chroma": 1}}, "requirements": [`
    + `{"lamp": "daylight", "from_master": {"approve": 1}, "across_roll": {"approve": 0.9}}]}`

  with_example("roll-good.csv", () => {
    write_file("master", "sample,{wavelengths(31)}\ngray,{gray}")
    write_file("roll", roll_file([across("0", redder, gray, greener)]))
    write_file("buyer", terms)
    expect run_command(arguments).exit_code == 4

    write_file("buyer", terms.replace(`"chroma": 1`, `"chroma": 0.5`).replace("0.9", "1"))
    expect run_command(arguments) == refusal(`buyer: "formula.cmc.chroma": must be at least 1`)
  })
}

test "a buyer that names a lamp twice gets no verdict" with scenarios {
  with_example("roll-good.csv", () => {
    write_file("buyer", example("buyer.json").replace("halogen", "daylight"))
    expect run_command(arguments) == refusal("buyer: names a lamp twice")
  })
}
