// The terms in which this module states its claims. None of this runs.
part of approval

pub spec fn color_in(booth: Booth, reading: Reading) -> Color {
  booth.light.cielab(reading.reflectance)
}

pub spec fn off_master(booth: Booth, reading: Reading) -> Amount {
  booth.scale.distance(booth.master, color_in(booth, reading))
}

pub spec fn apart(booth: Booth, one: Reading, other: Reading) -> Amount {
  booth.scale.distance(color_in(booth, other), color_in(booth, one))
}

pub spec fn widest(tolerance: Tolerance) -> Amount {
  tolerance.separate_rooms else tolerance.approve
}

pub spec fn is_within(
  booth: Booth,
  readings: [Reading],
  from_master: Amount,
  across_roll: Amount,
) -> Bool {
  every one in readings {
    off_master(booth, one) <= from_master
      and every other in readings { apart(booth, one, other) <= across_roll }
  }
}

// Whether this compares `one` with anything under the booth's lamp.
spec fn is_of_reading(comparison: Comparison, booth: Booth, one: Reading) -> Bool {
  comparison.lamp == booth.requirement.lamp
    and comparison.position == one.position
    and comparison.distance_from_master == off_master(booth, one)
}

// Whether this compares `one` with the master under the booth's lamp.
spec fn is_with_master(comparison: Comparison, booth: Booth, one: Reading) -> Bool {
  is_of_reading(comparison, booth, one)
    and comparison.reference is :master
    and comparison.tolerance == booth.requirement.from_master
    and comparison.difference == booth.scale.difference(booth.master, color_in(booth, one))
    and comparison.difference.total == off_master(booth, one)
}

// Whether this compares `one` with `other` under the booth's lamp.
spec fn is_between(comparison: Comparison, booth: Booth, one: Reading, other: Reading) -> Bool {
  is_of_reading(comparison, booth, one)
    and comparison.reference == :reading(other.position)
    and comparison.tolerance == booth.requirement.across_roll
    and comparison.difference
      == booth.scale.difference(color_in(booth, other), color_in(booth, one))
    and comparison.difference.total == apart(booth, one, other)
}

spec fn was_measured(comparison: Comparison, booth: Booth, readings: [Reading]) -> Bool {
  any one in readings {
    is_with_master(comparison, booth, one)
      or any other in readings { is_between(comparison, booth, one, other) }
  }
}

spec fn covers_master(comparisons: [Comparison], booth: Booth, readings: [Reading]) -> Bool {
  every one in readings {
    any comparison in comparisons { is_with_master(comparison, booth, one) }
  }
}

// Whether this has the largest difference between `one` and any reading.
spec fn is_worst_across(
  comparison: Comparison,
  booth: Booth,
  one: Reading,
  readings: [Reading],
) -> Bool {
  is_of_reading(comparison, booth, one)
    and comparison.reference is :reading(_)
    and comparison.tolerance == booth.requirement.across_roll
    and every other in readings { apart(booth, one, other) <= comparison.difference.total }
}

spec fn covers_across(comparisons: [Comparison], booth: Booth, readings: [Reading]) -> Bool {
  every one in readings {
    any comparison in comparisons { is_worst_across(comparison, booth, one, readings) }
  }
}

// Whether these are each reading in turn against the master.
spec fn lists_master(comparisons: [Comparison], booth: Booth, readings: [Reading]) -> Bool {
  opaque
  comparisons.size == readings.size
    and every i, one in readings { is_with_master(comparisons[i], booth, one) }
}

// Whether these are each reading in turn against the first of those that are least like it.
spec fn lists_across(comparisons: [Comparison], booth: Booth, readings: [Reading]) -> Bool {
  opaque
  comparisons.size == readings.size and every i, one in readings {
    any at in 0..readings.size {
      is_between(comparisons[i], booth, one, readings[at]) and every j, other in readings {
        apart(booth, one, other) <= apart(booth, one, readings[at])
          and (j >= at or apart(booth, one, other) < apart(booth, one, readings[at]))
      }
    }
  }
}

// Whether these are just those two lists for each booth in turn.
spec fn is_in_order(comparisons: [Comparison], booths: [Booth], readings: [Reading]) -> Bool {
  opaque
  size = readings.size
  comparisons.size == 2 * size * booths.size and every i, booth in booths {
    start = 2 * size * i
    lists_master(comparisons[start..start + size], booth, readings)
      and lists_across(comparisons[start + size..start + 2 * size], booth, readings)
  }
}

// How far this is over its limit for approval, in hundredths.
spec fn excess(comparison: Comparison) -> Int {
  comparison.difference.total.units - comparison.tolerance.approve.units
}

// Whether `one` is further over its limit, or as far over and its reading is further from the
// master.
spec fn outranks(one: Comparison, other: Comparison) -> Bool {
  excess(one) > excess(other)
    or (excess(one) == excess(other) and one.distance_from_master > other.distance_from_master)
}

// Whether, of those that share its verdict, the one at `at` is the first that none outranks.
spec fn is_first_that_none_outranks(comparisons: [Comparison], at: Int) -> Bool {
  0 <= at < comparisons.size and every i, other in comparisons {
    if other.verdict() == comparisons[at].verdict() {
      not outranks(other, comparisons[at]) and (i >= at or outranks(comparisons[at], other))
    }
  }
}

// Whether `row` is of the same reading as `failure`, and has its verdict or a worse one.
spec fn stands_for(row: Comparison, failure: Comparison) -> Bool {
  row.position == failure.position
    and (row.verdict() == failure.verdict() or row.verdict() == :redye)
}

spec fn Findings.names(self, failure: Comparison) -> Bool {
  (any row in @failures { stands_for(row, failure) })
    or any row in @worse_elsewhere { stands_for(row, failure) }
}

// Whether the reading of `failure` gets a better verdict than that under this lamp.
spec fn is_hidden(failure: Comparison, comparisons: [Comparison], lamp: Str) -> Bool {
  failure.verdict() != :approve
    and every one in comparisons { one.lamp != lamp or not stands_for(one, failure) }
}

// Whether `row` is chosen from its reading's own comparisons as the worst failure is.
spec fn is_worst_of_its_reading(row: Comparison, comparisons: [Comparison]) -> Bool {
  own = comparisons.filter(one => one.position == row.position)
  (every one in own { one.verdict() == :approve or stands_for(row, one) })
    and any at in 0..own.size { own[at] == row and is_first_that_none_outranks(own, at) }
}

// Whether these are the worst failures of just the readings that look better under this lamp.
spec fn lists_worse_elsewhere(rows: [Comparison], comparisons: [Comparison], lamp: Str) -> Bool {
  (every row in rows {
    is_hidden(row, comparisons, lamp) and is_worst_of_its_reading(row, comparisons)
  })
    and every one in comparisons {
      if is_hidden(one, comparisons, lamp) {
        any row in rows { stands_for(row, one) }
      }
    }
}
