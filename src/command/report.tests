// What the full report shows.
import server/scenarios { CommandResult, run_command, write_file }
import ./helpers { across, arguments, evenly, master_times, roll_file, with_example }

test "the worst failure leads with the light spot, and not with a good reading" with scenarios {
  good = master_times(1.0)
  roll = roll_file([evenly("0", good), across("4", master_times(1.2), good, good)])
  with_example("roll-good.csv", () => {
    write_file("roll", roll)
    expect run_command(arguments) == CommandResult {
      exit_code: 4,
      stdout: """
        Verdict: redye
        Worst: 4 m left against 0 m left under daylight is 4.51 lighter, 0.62 yellower, 0.25 redder

        Largest differences
        lamp      from master  across roll
        daylight         2.03         2.03
        halogen          2.06         2.06
        showroom         2.05         2.05

        Failures
        lamp      position    against   difference  limits     verdict  direction
        daylight  4 m left    master          2.03  0.80/1.20  redye    4.51 lighter, 0.62 yellower, 0.25 redder
        daylight  0 m left    4 m left        2.03  0.50/0.90  redye    4.51 darker, 0.62 bluer, 0.25 greener
        daylight  0 m middle  4 m left        2.03  0.50/0.90  redye    4.51 darker, 0.62 bluer, 0.25 greener
        daylight  0 m right   4 m left        2.03  0.50/0.90  redye    4.51 darker, 0.62 bluer, 0.25 greener
        daylight  4 m left    0 m left        2.03  0.50/0.90  redye    4.51 lighter, 0.62 yellower, 0.25 redder
        daylight  4 m middle  4 m left        2.03  0.50/0.90  redye    4.51 darker, 0.62 bluer, 0.25 greener
        daylight  4 m right   4 m left        2.03  0.50/0.90  redye    4.51 darker, 0.62 bluer, 0.25 greener
        halogen   4 m left    master          2.06  1.00/1.50  redye    4.58 lighter, 0.70 yellower, 0.40 redder
        halogen   0 m left    4 m left        2.06  0.80       redye    4.58 darker, 0.70 bluer, 0.40 greener
        halogen   0 m middle  4 m left        2.06  0.80       redye    4.58 darker, 0.70 bluer, 0.40 greener
        halogen   0 m right   4 m left        2.06  0.80       redye    4.58 darker, 0.70 bluer, 0.40 greener
        halogen   4 m left    0 m left        2.06  0.80       redye    4.58 lighter, 0.70 yellower, 0.40 redder
        halogen   4 m middle  4 m left        2.06  0.80       redye    4.58 darker, 0.70 bluer, 0.40 greener
        halogen   4 m right   4 m left        2.06  0.80       redye    4.58 darker, 0.70 bluer, 0.40 greener
        showroom  4 m left    master          2.05  1.00/1.50  redye    4.55 lighter, 0.73 yellower, 0.27 redder
        showroom  0 m left    4 m left        2.05  0.80       redye    4.55 darker, 0.73 bluer, 0.27 greener
        showroom  0 m middle  4 m left        2.05  0.80       redye    4.55 darker, 0.73 bluer, 0.27 greener
        showroom  0 m right   4 m left        2.05  0.80       redye    4.55 darker, 0.73 bluer, 0.27 greener
        showroom  4 m left    0 m left        2.05  0.80       redye    4.55 lighter, 0.73 yellower, 0.27 redder
        showroom  4 m middle  4 m left        2.05  0.80       redye    4.55 darker, 0.73 bluer, 0.27 greener
        showroom  4 m right   4 m left        2.05  0.80       redye    4.55 darker, 0.73 bluer, 0.27 greener

        """,
    }
  })
}
