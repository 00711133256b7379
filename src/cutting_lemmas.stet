// Steps in the proofs about a plan. None of this runs.
part of cutting

proof fn neighbors_are_next_in_the_survey(survey: Survey, start: Size) {
  require start + 1 < survey.distances.size

  spec next = survey.between(start, start + 1)

  claim was_read_at(survey.roll, next.from) and was_read_at(survey.roll, next.to)
  claim every step: Stretch {
    if are_neighbors(survey.roll, step) and next.from <= step.from < next.to { step == next }
  }
}

proof fn rows_add_up(rows: [Row], length: Meters) {
  require are_end_to_end(rows, 0, length)

  claim rows.sum(row => row.to.units - row.from.units) == length.units

  if rows.last() is some(last) { rows_add_up(rows[..rows.size - 1], last.from) }
}

proof fn one_row_has(rows: [Row], length: Meters, meters: Meters) {
  require are_end_to_end(rows, 0, length)

  claim rows.count(row => row.from <= meters < row.to) == if meters < length { 1 } else { 0 }

  if rows.last() is some(last) { one_row_has(rows[..rows.size - 1], last.from, meters) }
}

proof fn a_lot_has_only_matches(
  standard: Standard,
  roll: Roll,
  pieces: [Row],
  lot: Lot,
  laid: Roll,
) {
  require have_own_verdicts(standard, roll, pieces), are_in_lowest_lots(standard, roll, pieces)
  require every one in laid.readings {
    any same in roll.readings { identical(same, one) }
  }

  require is_from_lot(laid, pieces, lot)

  claim all_match(standard, laid.readings, :approve)

  prove every piece in pieces {
    if piece.use == :approve(lot) { passes(standard, roll, piece.stretch(), :approve) }
  }

  prove every j in 0..pieces.size {
    every i in 0..=j {
      if pieces[i].use == :approve(lot) and pieces[j].use == :approve(lot) {
        stretches_match(standard, roll, pieces[i].stretch(), pieces[j].stretch(), :approve)
          and stretches_match(standard, roll, pieces[j].stretch(), pieces[i].stretch(), :approve)
      }
    }
  }
}
