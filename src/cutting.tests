import ./grays { both_lamps, even_roll, gray, roll_of }
import ./spectrum { Spectrum }

fn plan_of(lightnesses: [(Meters, F64)], rules: CutRules) -> Plan {
  plan_cuts(both_lamps(), even_roll(lightnesses), rules)
}

fn left_over(from: Meters, to: Meters, reason: Reason) -> Row {
  Row { from, to, use: :left_over(reason) }
}

test "every meter is in one row and one total" {
  plan = plan_of([(0, 53.0), (4, 51.1), (9, 50.0), (14, 50.0), (19, 50.0)], CutRules { cut: 5 })
  expect plan.rows == [
    left_over(0, 4, :off_shade),
    Row { from: 4, to: 9, use: :separate_rooms },
    Row { from: 9, to: 19, use: :approve(1) },
  ]
  expect plan.totals() == Totals { approve: 10, separate_rooms: 5, left_over: 4 }
}

test "a stretch is unread before it's off shade, and off shade before it's too short" {
  plan = plan_of([(0, 53.0), (6, 53.0), (7, 50.0), (8, 50.0)], CutRules { cut: 5 })
  expect plan.rows
    == [left_over(0, 6, :unread), left_over(6, 7, :off_shade), left_over(7, 8, :too_short)]
}

test "two good ends that don't match each other make a stretch off shade" {
  expect plan_of([(0, 49.1), (5, 50.9)], CutRules { cut: 5 }).rows == [left_over(0, 5, :off_shade)]
}

test "neighboring stretches with the same word make one row" {
  // Each step passes, but no two do. So the row is longer than the cut, though it has no piece.
  plan = plan_of([(0, 48.5), (3, 49.5), (6, 50.5), (9, 51.5)], CutRules { cut: 5 })
  expect plan.rows == [left_over(0, 9, :too_short)]
}

// Returns the lots of a roll whose pieces have these lightnesses, with an unread stretch after
// each.
fn lots_of(pieces: [(F64, F64)]) -> List<Lot> {
  var lightnesses = List<(Meters, F64)>()
  for i, (start, end) in pieces {
    lightnesses.extend([(Meters(10 * i), start), (Meters(10 * i + 1), end)])
  }

  rows = plan_of(lightnesses, CutRules { cut: 1 }).rows
  rows.filter_map(row => if row.use is :approve(lot) { some(lot) } else { none })
}

test "a piece joins the lowest lot that it matches, and not the nearest" {
  expect lots_of([(49.1, 49.1), (50.9, 50.9), (50.2, 50.2), (50.8, 50.8)]) == [1, 2, 1, 2]
}

test "a piece has to match every piece of a lot" {
  expect lots_of([(50.0, 50.0), (49.1, 49.1), (50.0, 50.0), (50.9, 50.9)]) == [1, 1, 1, 2]
}

test "a piece has to match a lot with all of its readings" {
  early = each((49.1, 50.0), (50.0, 49.1))
  expect lots_of([early, each((50.9, 50.0), (50.0, 50.9))]) == [1, 2]
}

test "a piece for separate rooms neither starts a lot nor closes one" {
  expect lots_of([(51.5, 51.5), (49.1, 49.1), (51.5, 51.5), (49.1, 49.1)]) == [1, 1]
}

test "a roll of length 0 has no rows" {
  plan = plan_of([(0, each(50.0, 53.0))], CutRules { cut: 1 })
  expect plan.rows == []
  expect plan.totals() == Totals { approve: 0, separate_rooms: 0, left_over: 0 }
}

test "the longest roll that can be written is planned" {
  end = Meters.of(Length.units(Int.max_value())) else panic("it isn't negative")
  plan = plan_of([(0, 50.0), (1, 50.0), (end, 50.0)], CutRules { cut: 1, max_gap: end })
  expect plan.totals() == Totals { approve: end, separate_rooms: 0, left_over: 0 }
}

test "a roll whose length isn't given gets no plan" {
  roll = roll_of(List.filled(6, gray(50.0)))
  expect plan_cuts(both_lamps(), roll, CutRules { cut: 5 }) fails NoLength {}
}

test "a roll that gets no verdict gets no plan" {
  other = roll_of([gray(50.0), gray(50.0), Spectrum { ..gray(50.0), step: 9 }])
  expect plan_cuts(both_lamps(), Roll.new(other.readings, 0), CutRules {
    cut: 5,
  }) fails OtherWavelengths { .. }

  coarse = roll_of(List.filled(3, Spectrum { ..gray(50.0), step: 20 }))
  expect plan_cuts(both_lamps(), Roll.new(coarse.readings, 0), CutRules {
    cut: 5,
  }) fails CoverageError.wide_steps(_)
}
