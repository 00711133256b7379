// The terms in which this module states its claims. None of this runs.
part of cutting

spec fn Row.stretch(self) -> Stretch { Stretch { from: @from, to: @to } }
spec fn Row.is_piece(self) -> Bool { @use is not :left_over(_) }
spec fn stretches(rows: [Row]) -> [Stretch] { rows.map(row => row.stretch()) }
spec fn Plan.pieces(self) -> [Row] { @rows.filter(row => row.is_piece()) }
spec fn Plan.length(self) -> Meters { @rows.last()?.to else 0 }

// Whether each row has some length, and begins where the one before it ends.
spec fn are_end_to_end(rows: [Row], from: Meters, to: Meters) -> Bool {
  if rows.size == 0 { return from == to }
  rows[0].from == from
    and rows[rows.size - 1].to == to
    and (every row in rows { row.from < row.to })
    and every i in 1..rows.size { rows[i - 1].to == rows[i].from }
}

spec fn have_own_verdicts(standard: Standard, roll: Roll, pieces: [Row]) -> Bool {
  every piece in pieces {
    match verdict_of(standard, roll, piece.stretch()) {
      :approve => piece.use is :approve(_)
      :separate_rooms => piece.use is :separate_rooms
      :redye => false
    }
  }
}

// Whether each approved piece is in the lowest lot whose earlier pieces all match it.
spec fn are_in_lowest_lots(standard: Standard, roll: Roll, pieces: [Row]) -> Bool {
  opaque
  every at, piece in pieces {
    if piece.use is :approve(lot) {
      not clashes(standard, roll, pieces, at, lot)
        and every lower in 1..lot { clashes(standard, roll, pieces, at, lower) }
    }
  }
}

// Whether the lot has an earlier piece that doesn't match the one at `at`.
spec fn clashes(standard: Standard, roll: Roll, pieces: [Row], at: Int, lot: Int) -> Bool {
  at < pieces.size and any earlier in 0..at {
    pieces[earlier].use is :approve(its)
      and its == lot
      and not stretches_match(
        standard,
        roll,
        pieces[earlier].stretch(),
        pieces[at].stretch(),
        :approve,
      )
  }
}

spec fn have_right_reasons(standard: Standard, roll: Roll, rules: CutRules, rows: [Row]) -> Bool {
  every row in rows {
    if row.use is :left_over(reason) { is_left_for(standard, roll, rules, row.stretch(), reason) }
  }
}

// Whether this is the reason for every step between two neighboring distances in the stretch.
spec fn is_left_for(
  standard: Standard,
  roll: Roll,
  rules: CutRules,
  stretch: Stretch,
  reason: Reason,
) -> Bool {
  opaque
  was_read_at(roll, stretch.from) and was_read_at(roll, stretch.to) and every step: Stretch {
    if are_neighbors(roll, step) and stretch.from <= step.from < stretch.to {
      reason == first_reason(standard, roll, rules, step)
    }
  }
}

spec fn first_reason(standard: Standard, roll: Roll, rules: CutRules, step: Stretch) -> Reason {
  if step.to - step.from > rules.max_gap { return :unread }
  if verdict_of(standard, roll, step) == :redye { :off_shade } else { :too_short }
}

spec fn are_neighbors(roll: Roll, step: Stretch) -> Bool {
  opaque
  step.from < step.to
    and was_read_at(roll, step.from)
    and was_read_at(roll, step.to)
    and every one in roll.readings { not (step.from < one.position.meters < step.to) }
}

// Whether no two neighboring rows are left over for the same reason.
spec fn are_merged(rows: [Row]) -> Bool {
  every i in 1..rows.size { rows[i].is_piece() or rows[i].use != rows[i - 1].use }
}
