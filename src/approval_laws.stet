// What a mill and its buyer rely on, stated without looking at how a verdict is reached.
part of approval

// Whatever is read elsewhere on a roll, such as the opposite error at the other edge, it can't
// improve the verdict that some of the readings earn alone.
pub proof fn errors_never_cancel(standard: Standard, portion: Roll, whole: Roll) {
  require every reading in portion.readings {
    any same in whole.readings { identical(same, reading) }
  }

  claim if judge(standard, portion) succeeds and judge(standard, whole) succeeds {
    alone = judge(standard, portion).verdict()
    together = judge(standard, whole).verdict()
    alone == :approve or together == alone or together == :redye
  }
}

// If one reading is lighter than the master and another is darker, the roll is kept only if the sum
// of the two errors is within the limit across the roll, in the formula's widest unit. The same
// goes for red and green, and for yellow and blue.
pub proof fn opposite_errors_add_up(standard: Standard, roll: Roll, lamp: Size, i: Size, j: Size) {
  require lamp < standard.booths.size, i < roll.readings.size, j < roll.readings.size

  spec booth = standard.booths[lamp]
  spec one = color_in(booth, roll.readings[i])
  spec other = color_in(booth, roll.readings[j])
  spec errors = opposite_errors(booth.master, one, other)
  spec unit = booth.scale.widest_unit()

  claim if judge(standard, roll) returns judgement and judgement.verdict() != :redye {
    limit = limit_for(judgement.verdict(), booth.requirement.across_roll)
    errors <= (F64(limit.units) / 100.0 + 1e-4) * unit * 1.00001
  }

  if judge(standard, roll) returns judgement and judgement.verdict() != :redye {
    limit = limit_for(judgement.verdict(), booth.requirement.across_roll)
    total = apart(booth, roll.readings[i], roll.readings[j])
    the_plain_distance_bounds_opposite_errors(booth.master, one, other)
    a_limit_bounds_the_plain_distance(errors, straight_distance(other, one), total, limit, unit)
  }
}

pub spec fn limit_for(verdict: Verdict, tolerance: Tolerance) -> Amount {
  if verdict == :approve { tolerance.approve } else { widest(tolerance) }
}

// The largest sum of two errors that go opposite ways from the master, in L*, a* or b*.
spec fn opposite_errors(master: Color, one: Color, other: Color) -> F64 {
  lightness = opposite_sum(one.lightness - master.lightness, other.lightness - master.lightness)
  red = opposite_sum(one.red - master.red, other.red - master.red)
  yellow = opposite_sum(one.yellow - master.yellow, other.yellow - master.yellow)
  max(lightness, max(red, yellow))
}

spec fn opposite_sum(one: F64, other: F64) -> F64 {
  if (one > 0.0) != (other > 0.0) { one.abs() + other.abs() } else { 0.0 }
}

pub proof fn identical_readings_never_differ(
  lamp: Lamp,
  weights: Weights,
  scale: Scale,
  one: Reflectance,
  other: Reflectance,
) {
  require one.has_wavelengths_of(lamp.power), identical(one, other)

  claim if Light.new(lamp, weights) returns light and light.color_of(one) returns color {
    scale.difference(color, light.color_of(other))
      == Difference { total: 0, lightness: 0, red: 0, yellow: 0 }
  }
}

// This holds even for a buyer whose limits are all zero.
pub proof fn a_perfect_roll_is_approved(standard: Standard, roll: Roll) {
  require every reading in roll.readings { identical(reading.reflectance, standard.master) }

  claim if judge(standard, roll) succeeds { judge(standard, roll).verdict() == :approve }
}

// Whichever lamp is chosen, a roll is shown as fit to sell only if it's within that verdict's
// limits under every lamp that the buyer requires.
pub proof fn no_choice_of_lamp_passes_a_bad_roll(standard: Standard, roll: Roll, lamp: Str) {
  claim if judge(standard, roll) returns judgement
      and judgement.findings_under(lamp) returns shown
      and shown.verdict != :redye {
    every booth in standard.booths {
      is_within(
        booth,
        roll.readings,
        limit_for(shown.verdict, booth.requirement.from_master),
        limit_for(shown.verdict, booth.requirement.across_roll),
      )
    }
  }
}

pub proof fn just_the_required_lamps_can_be_chosen(standard: Standard, roll: Roll, lamp: Str) {
  claim if judge(standard, roll) returns judgement {
    (judgement.findings_under(lamp) succeeds)
      == any booth in standard.booths { booth.requirement.lamp == lamp }
  }
}

// The dyer corrects the reading that "Worst" leads with, so it's never nearer the master than the
// one that it's set against.
pub proof fn the_worst_failure_leads_with_the_odd_reading(
  standard: Standard,
  roll: Roll,
  lamp: Str,
) {
  spec booths = standard.booths
  spec readings = roll.readings

  // The prover can't see that a subtraction rounds alike both ways, so this is only tested.
  require every booth in booths { is_symmetric(booth, readings) }

  claim if judge(standard, roll) returns judgement and judgement.worst_failure() is some(worst) {
    leads_with_the_further(worst, booths, readings)
  }

  claim if judge(standard, roll) returns judgement
      and judgement.findings_under(lamp) returns shown
      and shown.worst_failure is some(worst) {
    leads_with_the_further(worst, booths, readings)
  }

  if judge(standard, roll) returns judgement {
    the_worst_wins_its_ties(judgement, lamp)
    if judgement.worst_failure() is some(worst) {
      the_mirror_image_lost(worst, judgement.comparisons, booths, readings)
    }

    if judgement.findings_under(lamp) returns shown and shown.worst_failure is some(worst) {
      the_mirror_image_lost(worst, judgement.comparisons, booths, readings)
    }
  }
}

spec fn is_symmetric(booth: Booth, readings: [Reading]) -> Bool {
  every one in readings {
    every other in readings { apart(booth, one, other) == apart(booth, other, one) }
  }
}

spec fn leads_with_the_further(shown: Comparison, booths: [Booth], readings: [Reading]) -> Bool {
  shown.reference is :master or any booth in booths {
    any one in readings {
      any other in readings {
        is_between(shown, booth, one, other) and off_master(booth, other) <= off_master(booth, one)
      }
    }
  }
}
