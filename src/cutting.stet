// Plans how to cut a roll, and accounts for every meter of it.
import ./approval { OtherWavelengths }
import ./lots { Lot, assign_lots }
import ./pieces { CutRules, best_pieces }
import ./roll { Length, Meters, Roll }
import ./spectrum { CoverageError }
import ./standard { Standard }
import ./survey { Span, Survey }

pub type Use = approve(Lot) | separate_rooms | left_over(Reason)

// Why a stretch is in no piece.
pub type Reason = unread | off_shade | too_short

pub data Row { from: Meters, to: Meters, use: Use }

pub fn Row.meters(self) -> Length { @to - @from }

// The rows go from 0 m to the roll's length.
pub type Plan { pub readonly rows: List<Row> }

pub data Totals { approve: Length, separate_rooms: Length, left_over: Length }

pub fn Plan.totals(self) -> Totals {
  Totals {
    approve: @rows.filter(row => row.use is :approve(_)).sum(row => row.meters()),
    separate_rooms: @rows.filter(row => row.use is :separate_rooms).sum(row => row.meters()),
    left_over: @rows.filter(row => row.use is :left_over(_)).sum(row => row.meters()),
  }
}

pub data NoLength {}

pub NoLength is Shown {
  fn text(self) -> Text { "a cutting plan needs the roll's length" }
}

pub fn plan_cuts(standard: Standard, roll: Roll, rules: CutRules) -> Plan
    fails NoLength | OtherWavelengths | CoverageError {
  if roll.length is none { fail NoLength {} }
  survey = Survey.new(standard, roll)
  pieces = best_pieces(survey, rules)
  lots = assign_lots(survey, pieces)

  var rows = List<Row>(), at = 0
  for i, piece in pieces {
    use: Use = if lots[i] is some(lot) { :approve(lot) } else { :separate_rooms }
    rows.append(leftover_rows(survey, rules, Span { start: at, end: piece.span.start }))
    rows.push(row_for(survey, piece.span, use))
    at = piece.span.end
  }

  rows.append(leftover_rows(survey, rules, Span { start: at, end: survey.distances.size - 1 }))
  Plan { rows }
}

// Returns the rows for a span that has no piece in it.
fn leftover_rows(survey: Survey, rules: CutRules, span: Span) -> List<Row> {
  var rows = List<Row>()
  for start in span.start..span.end {
    stretch = Span { start, end: start + 1 }
    row = row_for(survey, stretch, :left_over(reason_for(survey, rules, stretch)))
    if rows.last()?.use == row.use { rows[rows.size - 1].to = row.to } else { rows.push(row) }
  }

  rows
}

fn reason_for(survey: Survey, rules: CutRules, stretch: Span) -> Reason {
  if survey.distances[stretch.end] - survey.distances[stretch.start] > rules.max_gap {
    return :unread
  }

  if survey.verdict(stretch) == :redye { :off_shade } else { :too_short }
}

fn row_for(survey: Survey, span: Span, use: Use) -> Row {
  Row { from: survey.distances[span.start], to: survey.distances[span.end], use }
}
