// Plans how to cut a roll, and accounts for every meter of it.
part cutting_terms, cutting_laws, cutting_lemmas

import ./approval { OtherWavelengths, judge }
import ./buyer { Verdict }
import ./lots { Lot, assign_lots }
import ./pieces {
  CutRules, Piece, best_pieces, is_allowed_set, is_best_set, millimeters, stretches_of, was_read_at,
}
import ./roll { Length, Meters, Roll, Stretch }
import ./spectrum { CoverageError }
import ./standard { Standard }
import ./survey {
  Span, Survey, a_stretch_is_judged_as_a_roll, a_verdict_rests_on_pairs, all_match, has_just,
  passes, stretches_match, verdict_of,
}

pub type Use = approve(Lot) | separate_rooms | left_over(Reason)

// Why a stretch is in no piece.
pub type Reason = unread | off_shade | too_short

pub data Row { from: Meters, to: Meters, use: Use }

pub fn Row.meters(self) -> Length { @to - @from }

// The rows go from 0 m to the roll's length.
pub type Plan { pub readonly rows: List<Row> }
  claim are_end_to_end(@rows, 0, @length())

pub data Totals { approve: Length, separate_rooms: Length, left_over: Length }

pub fn Plan.totals(self) -> Totals {
  claim result.approve + result.separate_rooms + result.left_over == @length()
  claim result.approve.units + result.separate_rooms.units == millimeters(stretches(@pieces()))

  proof rows_add_up(@rows, @length())

  Totals {
    approve: @rows.filter(row => row.use is :approve(_)).sum(row => row.meters()),
    separate_rooms: @rows.filter(row => row.use is :separate_rooms).sum(row => row.meters()),
    left_over: @rows.filter(row => row.use is :left_over(_)).sum(row => row.meters()),
  }
}

pub data NoLength {}

pub NoLength is Shown {
  fn text(self) -> Text { "a cutting plan needs the roll's length" }
}

pub fn plan_cuts(standard: Standard, roll: Roll, rules: CutRules) -> Plan
    fails NoLength | OtherWavelengths | CoverageError {
  claim succeeds
    == (roll.length is not none and every reading in roll.readings {
      reading.reflectance.has_wavelengths_of(standard.master)
    })

  // The rows go to the roll's length, and their pieces are the best that are allowed.
  claim if succeeds { roll.length == result.length() }
  claim if succeeds {
    is_best_set(standard, roll, rules, stretches(result.pieces()))
  }

  claim if succeeds { have_own_verdicts(standard, roll, result.pieces()) }
  claim if succeeds { are_in_lowest_lots(standard, roll, result.pieces()) }
  claim if succeeds {
    have_right_reasons(standard, roll, rules, result.rows) and are_merged(result.rows)
  }

  if roll.length is none { fail NoLength {} }
  survey = Survey.new(standard, roll)
  pieces = best_pieces(survey, rules)
  Plan { rows: fill_in(survey, rules, pieces, piece_rows(survey, pieces)) }
}

fn piece_rows(survey: Survey, pieces: [Piece]) -> List<Row> {
  proved require every piece in pieces {
    survey.has(piece.span)
      and piece.grade == verdict_of(
        survey.standard,
        survey.roll,
        survey.between(piece.span.start, piece.span.end),
      )
  }

  claim stretches(result) == stretches_of(survey, pieces)
  claim have_own_verdicts(survey.standard, survey.roll, result)
  claim are_in_lowest_lots(survey.standard, survey.roll, result)

  lots = assign_lots(survey, pieces)
  List.filled_by(pieces.size, i => {
    use: Use = if lots[i] is some(lot) { :approve(lot) } else { :separate_rooms }
    row_for(survey, pieces[i].span, use)
  })
}

// `sold` has each piece's row. Returns those, with the rows for what's left over around them.
fn fill_in(survey: Survey, rules: CutRules, pieces: [Piece], sold: [Row]) -> List<Row> {
  spec distances = survey.distances

  proved require every piece in pieces { piece.span.start < piece.span.end < distances.size }
  proved require every i in 1..pieces.size { pieces[i - 1].span.end <= pieces[i].span.start }
  proved require stretches(sold) == stretches_of(survey, pieces),
    every row in sold { row.is_piece() }

  claim are_end_to_end(result, distances[0], distances[distances.size - 1])
  claim result.filter(row => row.is_piece()) == sold
  claim have_right_reasons(survey.standard, survey.roll, rules, result) and are_merged(result)

  var rows = List<Row>(), at = 0
  for i, piece in pieces {
    invariant at == if i == 0 { 0 } else { pieces[i - 1].span.end }
    invariant are_end_to_end(rows, distances[0], distances[at])
    invariant rows.filter(row => row.is_piece()) == sold[..i]
    invariant have_right_reasons(survey.standard, survey.roll, rules, rows) and are_merged(rows)
    invariant rows.size == 0 or rows[rows.size - 1].is_piece()

    rows.append(leftover_rows(survey, rules, Span { start: at, end: piece.span.start }))
    rows.push(sold[i])
    at = piece.span.end
  }

  rows.append(leftover_rows(survey, rules, Span { start: at, end: survey.distances.size - 1 }))
  rows
}

// Returns the rows for a span that has no piece in it.
fn leftover_rows(survey: Survey, rules: CutRules, span: Span) -> List<Row> {
  proved require survey.has(span)

  claim are_end_to_end(result, survey.distances[span.start], survey.distances[span.end])
  claim every row in result { not row.is_piece() }
  claim have_right_reasons(survey.standard, survey.roll, rules, result) and are_merged(result)

  var rows = List<Row>()
  for start in span.start..span.end {
    step = Span { start, end: start + 1 }
    row = row_for(survey, step, :left_over(reason_for(survey, rules, step)))
    proof neighbors_are_next_in_the_survey(survey, start)
    if rows.last()?.use == row.use { rows[rows.size - 1].to = row.to } else { rows.push(row) }
  }

  rows
}

fn reason_for(survey: Survey, rules: CutRules, step: Span) -> Reason {
  stretch = survey.stretch(step)
  if stretch.to - stretch.from > rules.max_gap { return :unread }
  if survey.verdict(step) == :redye { :off_shade } else { :too_short }
}

fn row_for(survey: Survey, span: Span, use: Use) -> Row {
  Row { from: survey.distances[span.start], to: survey.distances[span.end], use }
}
