// Why the choices that are made one distance at a time add up to the best plan. None of this runs.
part of pieces

// Whether a choice's totals are those of its first piece and of the best set after that.
spec fn adds_up(survey: Survey, rules: CutRules, best: [Choice], at: Int, choice: Choice) -> Bool {
  piece = choice.first else return choice.saved == 0 and choice.approved == 0 and choice.count == 0
  if not (at <= piece.span.start
      and piece.span.end < best.size
      and is_piece(survey, rules, piece)) {
    return false
  }

  rest = best[piece.span.end]
  meters = survey.distances[piece.span.end].units - survey.distances[piece.span.start].units
  choice.saved > 0
    and choice.saved.units == rest.saved.units + meters
    and choice.approved.units
      == rest.approved.units + (if piece.grade == :approve { meters } else { 0 })
    and choice.count == rest.count + 1
}

// Whether a choice is no worse than cutting from `start` to `end`, and then going on with `rest`.
spec fn is_no_worse(
  survey: Survey,
  rules: CutRules,
  choice: Choice,
  start: Int,
  end: Int,
  rest: Choice,
) -> Bool {
  stretch = survey.between(start, end)
  if not is_allowed(survey.standard, survey.roll, rules, stretch) { return true }

  meters = stretch.to.units - stretch.from.units
  is_approved = verdict_of(survey.standard, survey.roll, stretch) == :approve
  saved = rest.saved.units + meters
  approved = rest.approved.units + (if is_approved { meters } else { 0 })
  if choice.saved.units != saved { return choice.saved.units > saved }
  if choice.approved.units != approved { return choice.approved.units > approved }
  if choice.count != rest.count + 1 { return choice.count < rest.count + 1 }
  choice.first is some(piece)
    and (piece.span.start < start or (piece.span.start == start and piece.span.end >= end))
}

// Whether no first piece from `at` on would make a better choice.
spec fn is_settled(
  survey: Survey,
  rules: CutRules,
  best: [Choice],
  at: Int,
  choice: Choice,
) -> Bool {
  opaque
  0 <= at and adds_up(survey, rules, best, at, choice) and every start in at..best.size {
    every end in start + 1..best.size { is_no_worse(survey, rules, choice, start, end, best[end]) }
  }
}

spec fn is_filled_from(survey: Survey, rules: CutRules, best: [Choice], first: Int) -> Bool {
  0 <= first
    and best.size == survey.distances.size
    and every at in first..best.size { is_settled(survey, rules, best, at, best[at]) }
}

// The pieces that the choices lead to from `at`.
spec fn chosen(survey: Survey, best: [Choice], at: Int) -> [Stretch] {
  decreases best.size - at

  if 0 <= at < best.size and best[at].first is some(piece) and at < piece.span.end < best.size {
    [survey.between(piece.span.start, piece.span.end)] + chosen(survey, best, piece.span.end)
  } else {
    []
  }
}

proof fn what_makes_a_span_allowed(survey: Survey, rules: CutRules, start: Size, end: Size) {
  require start < end < survey.distances.size

  spec distances = survey.distances
  spec stretch = survey.between(start, end)

  claim has_no_gap(survey.roll, rules, stretch)
    == every i in start..end { distances[i + 1] - distances[i] <= rules.max_gap }
  claim was_read_at(survey.roll, stretch.from) and was_read_at(survey.roll, stretch.to)
}

proof fn no_piece_gets_past(survey: Survey, rules: CutRules, start: Size, end: Size) {
  require start < end < survey.distances.size

  spec is_blocked = survey.distances[end] - survey.distances[end - 1] > rules.max_gap
    or verdict_of(survey.standard, survey.roll, survey.between(start, end)) == :redye

  claim every later in end..survey.distances.size {
    if is_blocked {
      not is_allowed(survey.standard, survey.roll, rules, survey.between(start, later))
    }
  } by {
    what_makes_a_span_allowed(survey, rules, start, later)
  }
}

proof fn the_chosen_pieces_are_allowed(survey: Survey, rules: CutRules, best: [Choice], at: Size) {
  require is_filled_from(survey, rules, best, 0), at < best.size
  decreases best.size - at

  spec pieces = chosen(survey, best, at)

  claim is_allowed_set(survey.standard, survey.roll, rules, pieces)
  claim if pieces.size > 0 { survey.distances[at] <= pieces[0].from }
  claim millimeters(pieces) == best[at].saved.units
  claim approved_millimeters(survey.standard, survey.roll, pieces) == best[at].approved.units
  claim pieces.size == best[at].count

  prove adds_up(survey, rules, best, at, best[at])
  if best[at].first is some(piece) {
    the_chosen_pieces_are_allowed(survey, rules, best, piece.span.end)
  }
}

// The other set's first piece lost to the choice at `at`, and the rest of it is no better than what
// was chosen after that piece.
proof fn no_set_beats_the_chosen(
  survey: Survey,
  rules: CutRules,
  best: [Choice],
  at: Size,
  other: [Stretch],
) {
  require is_filled_from(survey, rules, best, 0), at < best.size
  require is_allowed_set(survey.standard, survey.roll, rules, other)
  require other.size == 0 or survey.distances[at] <= other[0].from
  decreases other.size

  claim not is_better(survey.standard, survey.roll, other, chosen(survey, best, at))

  the_chosen_pieces_are_allowed(survey, rules, best, at)
  prove adds_up(survey, rules, best, at, best[at])
  if other.size > 0 {
    prove survey.distances.has(other[0].from)
      and survey.distances.has(other[0].to)
      and other[0].from < other[0].to
    if survey.distances.find(other[0].from) is some(start)
        and survey.distances.find(other[0].to) is some(end) {
      prove at <= start < end and survey.between(start, end) == other[0]
      prove is_no_worse(survey, rules, best[at], start, end, best[end])
      the_chosen_pieces_are_allowed(survey, rules, best, end)
      no_set_beats_the_chosen(survey, rules, best, end, other[1..])
    }
  }
}

proof fn the_chosen_pieces_are_the_best(survey: Survey, rules: CutRules, best: [Choice]) {
  require is_filled_from(survey, rules, best, 0)

  claim is_best_set(survey.standard, survey.roll, rules, chosen(survey, best, 0))

  the_chosen_pieces_are_allowed(survey, rules, best, 0)
  prove every other: List<Stretch> {
    if is_allowed_set(survey.standard, survey.roll, rules, other) {
      not is_better(survey.standard, survey.roll, other, chosen(survey, best, 0))
    }
  } by {
    no_set_beats_the_chosen(survey, rules, best, 0, other)
  }
}
