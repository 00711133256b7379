import ./approval { judge }
import ./buyer { Buyer, Requirement }
import ./color { Lamp }
import ./cutting { plan_cuts }
import ./grays { Shading, both_lamps, even_roll, gray, requirement, roll_of, sample, standard_for }
import ./pieces { CutRules }
import ./samples { band_weights, even_lamp }
import ./standard { Standard }

test "an approval shows how close the roll came under each lamp" {
  roll = roll_of([sample(50.2, 50.5), gray(50.0), sample(50.1, 49.7)])
  expect write(judge(both_lamps(), roll)) == """
    Verdict: approve

    Largest differences
    lamp      from master  across roll
    daylight         0.20         0.20
    shop             0.50         0.80

    """
}

test "each failure has its lamp, its position and its direction" {
  roll = roll_of([sample(50.0, 51.1), gray(50.0), sample(50.0, 49.4)])
  expect write(judge(both_lamps(), roll)) == """
    Verdict: redye
    Worst: 0 m left against 0 m right under shop is 1.70 lighter

    Largest differences
    lamp      from master  across roll
    daylight         0.00         0.00
    shop             1.10         1.70

    Failures
    lamp  position   against    difference  limits     verdict         direction
    shop  0 m left   master           1.10  1.00/2.00  separate rooms  1.10 lighter
    shop  0 m left   0 m right        1.70  1.20/1.50  redye           1.70 lighter
    shop  0 m right  0 m left         1.70  1.20/1.50  redye           1.70 darker

    """
}

test "a failure that's too small to have a direction says so" {
  exact = Requirement { ..requirement("shop"), from_master: Tolerance { approve: 0 } }
  report = write(judge(standard_for([exact]), roll_of([gray(50.001), gray(50.0), gray(50.0)])))
  expect report.lines().last()
    == "shop  0 m left  master         0.01  0.00    redye    off by under 0.01 each way"
}

test "a lamp's name can't add a line to the report, or a code for the terminal" {
  name = each("shop\nVerdict: approve", "shop\rVerdict: approve", "shop\u{1b}[2J")
  buyer = Buyer { formula: :cielab, requirements: [requirement(name)] }
  standard = Standard.new(gray(50.0), [Lamp { ..even_lamp(), name }], band_weights(), buyer)
  report = write(judge(standard, roll_of(List.filled(3, gray(60.0)))))

  expect report.starts_with("Verdict: redye\n")
  expect report.lines().size == 12
  expect report.bytes.all(byte => byte >= ' ' or byte == '\n')
}

test "a plan has a row for each piece and each stretch that's left over" {
  roll = even_roll([(0, 53.0), (4, 51.1), (14, 50.0), (60, 50.0)])
  expect write_plan(plan_cuts(both_lamps(), roll, CutRules { cut: 10, max_gap: 50 })) == """
    Cutting plan
    from  to  meters  use             lot
       0   4       4  off shade       -
       4  14      10  separate rooms  -
      14  60      46  approve         1
    Total: 46 m approve, 10 m separate rooms, 4 m left over

    """
}

test "a roll of length 0 has the header and totals of 0" {
  expect write_plan(plan_cuts(both_lamps(), even_roll([(0, 50.0)]), CutRules { cut: 1 })) == """
    Cutting plan
    from  to  meters  use  lot
    Total: 0 m approve, 0 m separate rooms, 0 m left over

    """
}

test "every report has a row for each reading that fails under any lamp" (
  first: Shading,
  rest: List<Shading>,
) {
  roll = roll_of(first.samples() + rest.flat_map(shading => shading.samples()))
  judgement = judge(both_lamps(), roll)
  report =
    each(write(judgement), write_under(judgement, "daylight"), write_under(judgement, "shop"))

  // A row begins with a lamp, and then the reading's position.
  named = report.lines().filter_map(line => line.cut_text("  ").1).map(cells => cells.trim())
  for failure in judgement.failures() {
    expect named.any(cells => cells.starts_with("{failure.position}  "))
  }
}
