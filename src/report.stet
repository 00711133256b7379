// Writes a judgement and a cutting plan out for a colorist to read.
import printf
import unicode
import ./approval { Comparison, Findings, Judgement }
import ./buyer { Tolerance }
import ./cutting { Plan, Use }
import ./roll { meters_text }

pub fn write(judgement: Judgement) -> Text { write_findings(judgement.findings()) }

// Fails unless the buyer requires this lamp.
pub fn write_under(judgement: Judgement, lamp: Str) -> Text {
  write_findings(judgement.findings_under(lamp))
}

fn write_findings(findings: Findings) -> Text {
  var report = "Verdict: {findings.verdict.words}\n"
  if findings.worst_failure is some(worst) {
    lamp = printf.replace_control_chars(worst.lamp)
    report.add(
      "Worst: {worst.position} against {reference(worst)} under {lamp} is {direction(worst)}\n"
    )
  }

  report.add("\nLargest differences\n{largest_differences(findings.comparisons)}")

  failures = findings.failures
  if not failures.is_empty() { report.add("\nFailures\n{failure_table(failures)}") }

  worse = findings.worse_elsewhere
  if not worse.is_empty() {
    report.add("\nWorse under other lamps\n{failure_table(worse)}")
  }

  report
}

fn largest_differences(comparisons: [Comparison]) -> Text {
  var rows: List<List<Text>> = [["lamp", "from master", "across roll"]]
  for of_lamp in comparisons.chunks_by(comparison => comparison.lamp[..]) {
    rows.push([
      of_lamp[0].lamp,
      largest(of_lamp.filter(comparison => comparison.reference is :master)),
      largest(of_lamp.filter(comparison => comparison.reference is not :master)),
    ])
  }

  unicode.format_table(rows, [:left, :right, :right])
}

fn largest(comparisons: [Comparison]) -> Text {
  total = comparisons.map(comparison => comparison.difference.total).max()
    else panic("each lamp has comparisons of both kinds")
  total.text()
}

fn failure_table(failures: [Comparison]) -> Text {
  var rows: List<List<Text>> = [
    ["lamp", "position", "against", "difference", "limits", "verdict", "direction"],
  ]
  for failure in failures {
    rows.push([
      failure.lamp,
      "{failure.position}",
      reference(failure),
      failure.difference.total.text(),
      limits(failure.tolerance),
      failure.verdict().name.replace("_", " "),
      direction(failure),
    ])
  }

  unicode.format_table(rows, [:left, :left, :left, :right])
}

fn reference(comparison: Comparison) -> Text {
  match comparison.reference {
    :master => "master"
    :reading(position) => "{position}"
  }
}

fn limits(tolerance: Tolerance) -> Text {
  if tolerance.separate_rooms is some(wider) {
    "{tolerance.approve}/{wider}"
  } else {
    "{tolerance.approve}"
  }
}

fn direction(comparison: Comparison) -> Text {
  shifts = comparison.difference.shifts()

  // A limit near zero can fail a difference whose parts all round to nothing.
  if shifts.is_empty() { return "off by under 0.01 each way" }
  shifts.map(shift => "{shift.amount} {shift.direction.name}").join(", ")
}

pub fn write_plan(plan: Plan) -> Text {
  var rows: List<List<Text>> = [["from", "to", "meters", "use", "lot"]]
  for row in plan.rows {
    lot = if row.use is :approve(number) { "{number}" } else { "-" }
    rows.push([
      meters_text(row.from),
      meters_text(row.to),
      meters_text(row.meters()),
      use_words(row.use),
      lot,
    ])
  }

  totals = plan.totals()
  "Cutting plan\n{unicode.format_table(rows, [:right, :right, :right])}"
    + "Total: {meters_text(totals.approve)} m approve, "
    + "{meters_text(totals.separate_rooms)} m separate rooms, "
    + "{meters_text(totals.left_over)} m left over\n"
}

table use_words(use: Use) -> Str {
  :approve(_)            => "approve"
  :separate_rooms        => "separate rooms"
  :left_over(:unread)    => "unread"
  :left_over(:off_shade) => "off shade"
  :left_over(:too_short) => "too short"
}
