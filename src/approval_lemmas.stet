// Steps in the proofs of the laws. None of this runs.
part of approval

proof fn the_plain_distance_bounds_opposite_errors(master: Color, one: Color, other: Color) {
  claim 0.0 <= opposite_errors(master, one, other) <= straight_distance(other, one) + 2e-8
  claim 0.0 <= straight_distance(other, one) <= 1e4

  no_change_exceeds_the_plain_distance(
    one.lightness - other.lightness,
    one.red - other.red,
    one.yellow - other.yellow,
  )
  opposite_sum_is_the_gap(master.lightness, one.lightness, other.lightness)
  opposite_sum_is_the_gap(master.red, one.red, other.red)
  opposite_sum_is_the_gap(master.yellow, one.yellow, other.yellow)
}

proof fn no_change_exceeds_the_plain_distance(lightness: F64, red: F64, yellow: F64) {
  require lightness.abs() <= 2001.0, red.abs() <= 2001.0, yellow.abs() <= 2001.0

  spec straight = (lightness * lightness + red * red + yellow * yellow).sqrt()

  claim lightness.abs() <= straight + 1e-8
  claim red.abs() <= straight + 1e-8
  claim yellow.abs() <= straight + 1e-8
}

proof fn opposite_sum_is_the_gap(master: Coordinate, one: Coordinate, other: Coordinate) {
  claim 0.0 <= opposite_sum(one - master, other - master) <= (one - other).abs() + 1e-9
}

proof fn a_limit_bounds_the_plain_distance(
  errors: F64,
  straight: F64,
  total: Amount,
  limit: Amount,
  unit: Unit,
) {
  require 0.0 <= errors <= straight + 2e-8,
    0.0 <= straight <= 1e4,
    0 <= total <= limit,
    total <= 1_000_000_000
  require straight <= (F64(total) + 1e-5) * unit * 1.000001

  claim errors <= (F64(limit.units) / 100.0 + 1e-4) * unit * 1.00001

  prove F64(total) <= F64(total.units) / 100.0 * 1.000000001 + 1e-9
  prove F64(total.units) <= F64(limit.units)
}

proof fn failures_and_a_lamp_can_be_picked_in_either_order(comparisons: [Comparison], lamp: Str) {
  spec of_lamp = comparisons.filter(one => one.lamp == lamp)
  spec failures = comparisons.filter(one => one.difference.total > one.tolerance.approve)

  claim of_lamp.filter(one => one.difference.total > one.tolerance.approve)
    == failures.filter(one => one.lamp == lamp)
}

// Whether this is among the comparisons, and none that misses the same limit by as much is of a
// reading that's further from the master.
spec fn wins_its_ties(worst: Comparison, comparisons: [Comparison]) -> Bool {
  comparisons.has(worst) and every other in comparisons {
    if other.lamp == worst.lamp
        and other.tolerance == worst.tolerance
        and other.difference.total >= worst.difference.total {
      other.distance_from_master <= worst.distance_from_master
    }
  }
}

proof fn the_worst_wins_its_ties(judgement: Judgement, lamp: Str) {
  claim if judgement.worst_failure() is some(worst) { wins_its_ties(worst, judgement.comparisons) }
  claim if judgement.findings_under(lamp) returns shown and shown.worst_failure is some(worst) {
    wins_its_ties(worst, judgement.comparisons)
  }
}

// The reading that `worst` is set against has a comparison of its own, which misses by as much.
proof fn the_mirror_image_lost(
  worst: Comparison,
  comparisons: [Comparison],
  booths: [Booth],
  readings: [Reading],
) {
  require wins_its_ties(worst, comparisons)
  require any booth in booths { was_measured(worst, booth, readings) }
  require every booth in booths { covers_across(comparisons, booth, readings) }
  require every booth in booths { is_symmetric(booth, readings) }

  claim leads_with_the_further(worst, booths, readings)
}

proof fn a_reading_is_judged_by_its_own(
  own: [Comparison],
  comparisons: [Comparison],
  position: Position,
  lamp: Str,
) {
  require own == comparisons.filter(one => one.position == position)

  claim if worst_hidden_by(own, lamp) is some(row) {
    is_hidden(row, comparisons, lamp) and is_worst_of_its_reading(row, comparisons)
  }

  claim every one in comparisons {
    if one.position == position and is_hidden(one, comparisons, lamp) {
      worst_hidden_by(own, lamp) is some(row) and stands_for(row, one)
    }
  }
}
