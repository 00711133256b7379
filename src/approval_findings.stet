// Picks from a judgement what a report shows. It's a part, and not a module, because only a type's
// own module can give it methods.
part of approval

// What a report shows. The verdict is always the roll's, under all the required lamps, even where
// the comparisons and the failures are of just one. `worse_elsewhere` then has a failure for each
// reading that gets a worse verdict under another lamp, in the order of the roll's readings.
pub type Findings {
  pub readonly verdict: Verdict,
  pub readonly comparisons: List<Comparison>,
  pub readonly failures: List<Comparison>,
  pub readonly worst_failure: Comparison?,
  pub readonly worse_elsewhere: List<Comparison>,
}

pub fn Judgement.findings(self) -> Findings {
  claim result.verdict == @verdict() and result.comparisons == @comparisons
  claim result.failures == @failures() and result.worst_failure == @worst_failure()
  claim result.worse_elsewhere.is_empty()

  Findings {
    verdict: @verdict(),
    comparisons: @comparisons,
    failures: @failures(),
    worst_failure: @worst_failure(),
    worse_elsewhere: [],
  }
}

pub data LampNotRequired { lamp: Text }

pub LampNotRequired is Shown {
  fn text(self) -> Text { "the buyer doesn't require lamp \"{@lamp}\"" }
}

// Leaves out what was found under the other lamps, except where it's worse than under this one.
pub fn Judgement.findings_under(self, lamp: Str) -> Findings fails LampNotRequired {
  claim never panics
  claim succeeds == any one in @comparisons { one.lamp == lamp }
  claim if succeeds { result.verdict == @verdict() }
  claim if succeeds {
    result.comparisons == @comparisons.filter(one => one.lamp == lamp)
  }

  claim if succeeds {
    result.failures == @failures().filter(one => one.lamp == lamp)
  }

  // No failing reading goes unnamed or is made to look better, whichever lamp it fails under.
  claim if succeeds {
    every failure in @failures() { result.names(failure) }
  }

  // The worst failure is always one that decided the verdict.
  claim if succeeds { (result.worst_failure is none) == (@verdict() == :approve) }
  claim if succeeds and result.worst_failure is some(worst) { worst.verdict() == @verdict() }

  // It's this lamp's own if that earns the verdict alone, and otherwise the full report's.
  claim if succeeds and result.worst_failure is some(worst) {
    if any one in result.comparisons { one.verdict() == @verdict() } {
      result.failures.has(worst) and any at in 0..result.comparisons.size {
        result.comparisons[at] == worst and is_first_that_none_outranks(result.comparisons, at)
      }
    } else {
      @worst_failure() == worst
    }
  }

  claim if succeeds {
    lists_worse_elsewhere(result.worse_elsewhere, @comparisons, lamp)
  }

  proof failures_and_a_lamp_can_be_picked_in_either_order(@comparisons, lamp)

  of_lamp = under(@comparisons, lamp)
  if of_lamp.is_empty() { fail LampNotRequired { lamp } }
  prove every failure in @failures() {
    is_hidden(failure, @comparisons, lamp)
      or any row in failures_among(of_lamp) { stands_for(row, failure) }
  }

  Findings {
    verdict: @verdict(),
    comparisons: of_lamp,
    failures: failures_among(of_lamp),
    worst_failure: worst_hidden_by(@comparisons, lamp) else worst_among(of_lamp),
    worse_elsewhere: @worse_elsewhere(lamp),
  }
}

fn under(comparisons: [Comparison], lamp: Str) -> List<Comparison> {
  comparisons.filter(comparison => comparison.lamp == lamp)
}

// Returns the worst of these, if those under this lamp would get a better verdict alone.
fn worst_hidden_by(comparisons: [Comparison], lamp: Str) -> Comparison? {
  spec verdict = joint_verdict(comparisons)

  claim never panics
  claim result is none or result == worst_among(comparisons)
  claim (result is none)
    == (verdict == :approve
      or any one in comparisons { one.lamp == lamp and one.verdict() == verdict })

  if joint_verdict(under(comparisons, lamp)) == joint_verdict(comparisons) { return none }
  worst_among(comparisons)
}

// Judges each reading by its own comparisons.
fn Judgement.worse_elsewhere(self, lamp: Str) -> List<Comparison> {
  claim never panics
  claim lists_worse_elsewhere(result, @comparisons, lamp)

  by_reading = @comparisons.group_by(comparison => comparison.position)
  var rows = List<Comparison>()
  for position, own in by_reading {
    invariant every one in @comparisons {
      if is_hidden(one, @comparisons, lamp) and not _rest.has(one.position) {
        any row in rows { stands_for(row, one) }
      }
    }

    proof a_reading_is_judged_by_its_own(own, @comparisons, position, lamp)
    if worst_hidden_by(own, lamp) is some(row) { rows.push(row) }
  }

  rows
}
