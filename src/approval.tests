import ./buyer { Buyer, Requirement }
import ./grays { Shading, Spot, both_lamps, gray, requirement, roll_of, sample, standard_for }
import ./samples { band_weights, bands, even_lamp }
import ./spectrum { Spectrum }

fn Comparison.summary(self) -> Text {
  reference = if @reference is :reading(position) { "{position}" } else { "master" }
  "{@lamp}: {@position} is {@difference.lightness} from {reference}"
}

fn Judgement.failure_summaries(self) -> List<Text> { @failures().map(failure => failure.summary()) }

test "a roll that's identical to the master is approved with no difference" {
  judgement = judge(both_lamps(), roll_of([gray(50.0), gray(50.0), gray(50.0)]))
  expect judgement.verdict() == :approve
  expect judgement.worst_failure() is none
  expect judgement.comparisons.all(comparison => comparison.difference.total == 0)
}

test "the verdict changes just past each limit" {
  (lightness, verdict) = each(
    (51.0, Verdict.approve),
    (51.001, Verdict.separate_rooms),
    (48.0, Verdict.separate_rooms),
    (47.999, Verdict.redye),
  )
  expect judge(both_lamps(), roll_of(List.filled(3, gray(lightness)))).verdict() == verdict
}

test "a match in daylight doesn't excuse a miss in the shop" {
  roll = roll_of(List.filled(3, sample(50.0, 53.0)))
  expect judge(standard_for([requirement("daylight")]), roll).verdict() == :approve

  judgement = judge(both_lamps(), roll)
  expect judgement.verdict() == :redye
  expect judgement.failure_summaries() == [
    "shop: 0 m left is 3.00 from master",
    "shop: 0 m middle is 3.00 from master",
    "shop: 0 m right is 3.00 from master",
  ]
}

test "one bad reading is found wherever it is" {
  bad = each(0..9)
  roll = roll_of(List.filled_by(9, i => if i == bad { sample(48.9, 50.0) } else { gray(50.0) }))
  expect judge(both_lamps(), roll).failure_summaries()
    == ["daylight: {roll.readings[bad].position} is -1.10 from master"]
}

test "opposite errors at the two edges add up" {
  // Each edge is close enough to the master, and their average is perfect.
  judgement = judge(both_lamps(), roll_of([sample(50.0, 50.9), gray(50.0), sample(50.0, 49.1)]))
  expect judgement.verdict() == :redye
  expect judgement.failure_summaries()
    == ["shop: 0 m left is 1.80 from 0 m right", "shop: 0 m right is -1.80 from 0 m left"]
}

test "opposite tints at the two edges add up" {
  // The cube roots are 0.5 for the master, and 0.5018 and 0.4982, or 0.5045 and 0.4955, for the
  // edges.
  (left, right, words) = each(
    (bands(0.125, 0.125, 0.1263548), bands(0.125, 0.125, 0.1236549), ["redder", "greener"]),
    (bands(0.1284054, 0.125, 0.125), bands(0.1216553, 0.125, 0.125), ["bluer", "yellower"]),
  )

  master = bands(0.125, 0.125, 0.125)
  buyer = Buyer { formula: :cielab, requirements: [requirement("even")] }
  standard = Standard.new(master, [even_lamp()], band_weights(), buyer)
  judgement = judge(standard, roll_of([left, master, right]))
  expect judgement.verdict() == :redye

  shifts = judgement.failures().flat_map(failure => failure.difference.shifts())
  expect shifts.map(shift => "{shift.amount} {shift.direction.name}")
    == words.map(word => "1.80 {word}")
}

test "a slow drift is caught between the two ends" {
  roll = roll_of([49.3, 50.0, 50.7].flat_map(lightness => List.filled(3, gray(lightness))))
  judgement = judge(both_lamps(), roll)
  expect judgement.verdict() == :separate_rooms
  expect judgement.worst_failure()?.summary() == "daylight: 0 m left is -1.40 from 20 m left"
}

test "of the readings that are least like one, the first in the roll is named" {
  // The middle is 1.30 from each edge once that's rounded up, whichever edge is truly further.
  (left, right) = each((51.3, 48.7), (48.7, 51.3), (51.295, 48.7), (48.705, 51.3))
  readings = roll_of([gray(left), gray(50.0), gray(right)]).readings
  roll = Roll.new(each(readings, readings.reversed()))
  failures = judge(both_lamps(), roll).failures().filter(one => one.position.lane == :middle)
  expect failures.map(one => one.reference) == List.filled(2, :reading(roll.readings[0].position))
}

test "failures follow the buyer's lamps, then the master before the roll, then the readings" {
  roll = Roll.new(roll_of([gray(51.1), gray(51.05), gray(49.8)]).readings.reversed())
  judgement = judge(standard_for([requirement("shop"), requirement("daylight")]), roll)
  expect judgement.failure_summaries() == ["shop", "daylight"].flat_map(lamp => [
    "{lamp}: 0 m middle is 1.05 from master",
    "{lamp}: 0 m left is 1.10 from master",
    "{lamp}: 0 m right is -1.30 from 0 m left",
    "{lamp}: 0 m middle is 1.25 from 0 m right",
    "{lamp}: 0 m left is 1.30 from 0 m right",
  ])
}

// A whole roll's cast in the shop, which is small enough that every verdict comes up.
type Cast = Int where -25 <= it <= 25

// Counts the failures in whole tenths, straight from the limits in `requirement`.
fn model(lightnesses_by_lamp: [List<Int>]) -> (Verdict, Int) {
  var failures = 0, is_redye = false
  for lightnesses in lightnesses_by_lamp {
    for one in lightnesses {
      if (one - 500).abs() > 10 { failures += 1 }
      if lightnesses.any(other => (one - other).abs() > 12) { failures += 1 }
      if (one - 500).abs() > 20 or lightnesses.any(other => (one - other).abs() > 15) {
        is_redye = true
      }
    }
  }

  (if is_redye { :redye } else if failures > 0 { :separate_rooms } else { :approve }, failures)
}

test "matches a simple model" (cast: Cast, first: [Spot; 3], rest: List<[Spot; 3]>) {
  var spots = copy first[..]
  for across in rest { spots.extend(across) }
  daylight = spots.map(spot => 500 + spot.daylight)
  shop = spots.map(spot => 500 + cast + spot.shop)

  judgement = judge(both_lamps(), roll_of(spots.map(spot => spot.sample(cast))))
  expect (judgement.verdict(), judgement.failures().size) == model([daylight, shop])
}

test "the worst failure is one that decided the verdict" {
  strict = Requirement { ..requirement("shop"), from_master: Tolerance { approve: 0.1 } }
  roll = roll_of([sample(51.9, 50.2), sample(51.9, 50.3), sample(51.9, 50.3)])
  judgement = judge(standard_for([requirement("daylight"), strict]), roll)
  expect judgement.worst_failure()?.summary() == "shop: 0 m middle is 0.30 from master"
}

test "the worst failure is the one that's furthest over its approve limit" {
  // Daylight has the larger difference, and is further over its widest limit.
  lax = Requirement { ..requirement("daylight"), from_master: Tolerance { approve: 3 } }
  requirements = each([lax, requirement("shop")], [requirement("shop"), lax])
  judgement = judge(standard_for(requirements), roll_of(List.filled(3, sample(53.5, 52.1))))
  expect judgement.failures().all(failure => failure.verdict() == :redye)
  expect judgement.worst_failure()?.summary() == "shop: 0 m left is 2.10 from master"
}

test "a reading at other wavelengths is refused" {
  roll = roll_of([gray(50.0), gray(50.0), Spectrum { ..gray(50.0), step: 9 }])
  expect judge(both_lamps(), roll) fails OtherWavelengths {
    position: Position { lane: :right, .. },
  }
}

test "one lamp's findings are those of that lamp alone, with the verdict of all the lamps" {
  // These get each verdict in turn.
  left = sample(each(50.5, 51.1, 53.0), each(49.5, 48.9, 47.0))
  roll = roll_of([left, gray(50.0), gray(50.0)])
  lamp = each("daylight", "shop")
  judgement = judge(both_lamps(), roll)
  alone = judge(standard_for([requirement(lamp)]), roll)

  findings = judgement.findings_under(lamp)
  expect findings.verdict == judgement.verdict()
  expect findings.comparisons == alone.comparisons
  expect findings.failures == alone.failures()

  deciding = if alone.verdict() == judgement.verdict() { alone } else { judgement }
  expect findings.worst_failure == deciding.worst_failure()
}

test "readings that are worse under another lamp come in the roll's order, each with its worst" {
  // The left edge gets separate rooms under both lamps, and the middle does in the shop alone. The
  // right edge is furthest over its limit from the master, but it's a redye for its other failure.
  readings = roll_of([
    sample(51.1, 51.1),
    sample(50.0, 51.2),
    sample(50.0, 51.9),
    sample(50.0, 50.3),
    sample(50.0, 50.7),
    sample(50.0, 50.7),
  ]).readings

  judgement = judge(both_lamps(), Roll.new(readings.reversed()))
  expect judgement.findings_under("daylight").worse_elsewhere.map(row => row.summary()) == [
    "shop: 10 m left is -1.60 from 0 m right",
    "shop: 0 m right is 1.60 from 10 m left",
    "shop: 0 m middle is 1.20 from master",
  ]
  expect judgement.findings_under("shop").worse_elsewhere.is_empty()
}

test "a lamp that the buyer doesn't require has no findings, even if it has a table" {
  lamp = each("daylight", "Shop", "shop ", "sho", "")
  judgement = judge(standard_for([requirement("shop")]), roll_of(List.filled(3, gray(50.0))))
  expect judgement.findings_under(lamp) fails LampNotRequired { .. }
}

test "the worst failure never leads with the reading that's nearer the master" (
  first: Shading,
  rest: List<Shading>,
) {
  roll = roll_of(first.samples() + rest.flat_map(shading => shading.samples()))
  judgement = judge(both_lamps(), Roll.new(each(roll.readings, roll.readings.reversed())))
  findings = each(
    judgement.findings(),
    judgement.findings_under("daylight"),
    judgement.findings_under("shop"),
  )
  if findings.worst_failure is some(worst) and worst.reference is :reading(other) {
    expect judgement.distance_from_master(worst.lamp, worst.position)
      >= judgement.distance_from_master(worst.lamp, other)
  }
}

fn Judgement.distance_from_master(self, lamp: Str, position: Position) -> Amount {
  found = @comparisons.first_where(one => {
    one.lamp == lamp and one.position == position and one.reference is :master
  })

  found?.difference.total else panic("every reading is compared with the master")
}

test "a tie for the worst goes by the distance from the master under each failure's own lamp" {
  // Both lamps show 1.40 across the roll. The left edge is furthest off in daylight, at 0.80, and
  // the right edge in the shop, at 0.90.
  roll = roll_of([sample(50.8, 50.5), gray(50.0), sample(49.4, 49.1)])
  expect judge(both_lamps(), roll).worst_failure()?.summary()
    == "shop: 0 m right is -1.40 from 0 m left"
}

test "of readings that round to the same distance from the master, the first listed is worst" {
  roll = roll_of([gray(50.695), gray(50.0), gray(49.301)])
  expect judge(both_lamps(), roll).worst_failure()?.summary()
    == "daylight: 0 m left is 1.39 from 0 m right"
}
