import ./grays { both_lamps, even_roll }
import ./roll { meters_text }

// Returns the pieces of a roll that has these lightnesses at these distances.
fn cuts(lightnesses: [(Meters, F64)], cut: PositiveMeters, max_gap: PositiveMeters = 5) -> Text {
  survey = Survey.new(both_lamps(), even_roll(lightnesses))
  pieces = best_pieces(survey, CutRules { cut, max_gap }).map(piece => {
    from = meters_text(survey.distances[piece.span.start])
    to = meters_text(survey.distances[piece.span.end])
    "{from}-{to} {piece.grade.name}"
  })

  pieces.join(", ")
}

test "a piece may be just as long as the cut, and have just the widest gap" {
  expect cuts([(0, 50.0), (5, 50.0)], cut: 5) == "0-5 approve"
  expect cuts([(0, 50.0), (5, 50.0)], cut: 5.001) == ""
  expect cuts([(0, 50.0), (5, 50.0)], cut: 5, max_gap: 4.999) == ""
}

test "a roll that's read at one distance has no piece" {
  expect cuts([(0, 50.0)], cut: 0.001) == ""
}

test "the first piece stops early if that saves the rest" {
  // Taking 0 to 6 m, as far as it can go, would leave only 2 m.
  roll: List<(Meters, F64)> = [(0, 49.1), (4, 50.0), (6, 50.0), (8, 50.9)]
  expect cuts(roll, cut: 4) == "0-4 approve, 4-8 approve"
}

test "more meters come before more approved meters" {
  expect cuts([(0, 51.1), (1, 50.0), (5, 50.0)], cut: 4) == "0-5 separate_rooms"
}

test "more approved meters come before fewer pieces" {
  expect cuts([(0, 51.1), (4, 50.0), (8, 50.0)], cut: 4) == "0-4 separate_rooms, 4-8 approve"
}

test "an even roll isn't cut up" {
  expect cuts([(0, 50.0), (2, 50.0), (4, 50.0), (6, 50.0)], cut: 2) == "0-6 approve"
}

test "a tie goes to the earlier start" {
  expect cuts([(0, 49.1), (2, 50.0), (4, 50.0), (6, 50.9)], cut: 4) == "0-4 approve"
}

test "a tie at the same start goes to the later end" {
  expect cuts([(0, 49.1), (2, 50.0), (4, 50.0), (6, 50.9)], cut: 2) == "0-4 approve, 4-6 approve"
}
