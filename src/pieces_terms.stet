// The terms in which this module states its claims. None of this runs.
part of pieces

// Whether a stretch may be cut out as a piece.
pub spec fn is_allowed(standard: Standard, roll: Roll, rules: CutRules, piece: Stretch) -> Bool {
  opaque
  was_read_at(roll, piece.from)
    and was_read_at(roll, piece.to)
    and piece.to - piece.from >= rules.cut
    and has_no_gap(roll, rules, piece)
    and verdict_of(standard, roll, piece) != :redye
}

pub spec fn was_read_at(roll: Roll, meters: Meters) -> Bool {
  any one in roll.readings { one.position.meters == meters }
}

// Whether each reading short of the stretch's end has another close enough after it.
pub spec fn has_no_gap(roll: Roll, rules: CutRules, stretch: Stretch) -> Bool {
  opaque
  every one in roll.readings {
    here = one.position.meters
    if stretch.from <= here < stretch.to {
      any next in roll.readings { here < next.position.meters <= here + rules.max_gap }
    }
  }
}

// Whether these are allowed pieces that don't overlap, in order from 0 m.
pub spec fn is_allowed_set(
  standard: Standard,
  roll: Roll,
  rules: CutRules,
  pieces: [Stretch],
) -> Bool {
  (every piece in pieces { is_allowed(standard, roll, rules, piece) })
    and every i in 1..pieces.size { pieces[i - 1].to <= pieces[i].from }
}

pub spec fn millimeters(pieces: [Stretch]) -> Int {
  pieces.sum(piece => piece.to.units - piece.from.units)
}

pub spec fn approved_millimeters(standard: Standard, roll: Roll, pieces: [Stretch]) -> Int {
  pieces.sum(piece => if verdict_of(standard, roll, piece) == :approve {
    piece.to.units - piece.from.units
  } else {
    0
  })
}

// Whether one set of pieces makes a better plan than another.
pub spec fn is_better(standard: Standard, roll: Roll, one: [Stretch], other: [Stretch]) -> Bool {
  if millimeters(one) != millimeters(other) { return millimeters(one) > millimeters(other) }
  approved = approved_millimeters(standard, roll, one)
  other_approved = approved_millimeters(standard, roll, other)
  if approved != other_approved { return approved > other_approved }
  if one.size != other.size { one.size < other.size } else { wins_tie(one, other) }
}

// Whether, at the first piece where they differ, `one` starts earlier, or else ends later.
pub spec fn wins_tie(one: [Stretch], other: [Stretch]) -> Bool {
  if one.size == 0 or other.size == 0 { return false }
  if one[0].from != other[0].from { return one[0].from < other[0].from }
  if one[0].to != other[0].to { one[0].to > other[0].to } else { wins_tie(one[1..], other[1..]) }
}

// Whether these pieces are allowed, and no other allowed set is better.
pub spec fn is_best_set(
  standard: Standard,
  roll: Roll,
  rules: CutRules,
  pieces: [Stretch],
) -> Bool {
  opaque
  is_allowed_set(standard, roll, rules, pieces) and every other: List<Stretch> {
    if is_allowed_set(standard, roll, rules, other) { not is_better(standard, roll, other, pieces) }
  }
}

pub spec fn stretches_of(survey: Survey, pieces: [Piece]) -> [Stretch] {
  pieces.map(piece => survey.between(piece.span.start, piece.span.end))
}

// Whether this is an allowed piece, with its own verdict.
pub spec fn is_piece(survey: Survey, rules: CutRules, piece: Piece) -> Bool {
  stretch = survey.between(piece.span.start, piece.span.end)
  piece.span.start < piece.span.end < survey.distances.size
    and is_allowed(survey.standard, survey.roll, rules, stretch)
    and piece.grade == verdict_of(survey.standard, survey.roll, stretch)
}
