// Judges a roll against a standard.
part approval_findings, approval_terms, approval_laws, approval_lemmas

import ./buyer { Tolerance, Verdict }
import ./color { Color, Coordinate, Lamp, Light, Weights }
import ./difference { Amount, Difference, Scale, Unit, straight_distance }
import ./roll { Position, Reading, Roll }
import ./spectrum { CoverageError, Reflectance }
import ./standard { Booth, Standard }

// What a reading was compared with.
pub type Reference = master | reading(Position)

// How the reading at `position` differs from `reference` under one lamp.
pub data Comparison {
  lamp: Text,
  position: Position,
  reference: Reference,
  difference: Difference,
  tolerance: Tolerance,
  // How far the reading at `position` is from the master under this lamp.
  distance_from_master: Amount,
}

pub fn Comparison.verdict(self) -> Verdict { @tolerance.verdict(@difference.total) }

// For each lamp in the buyer's order, this has every reading against the master, and then every
// reading against the one that's least like it.
pub type Judgement { pub readonly comparisons: List<Comparison> }

pub fn Judgement.verdict(self) -> Verdict {
  claim (result == :approve)
    == every one in @comparisons { one.difference.total <= one.tolerance.approve }
  claim (result != :redye)
    == every one in @comparisons { one.difference.total <= widest(one.tolerance) }

  joint_verdict(@comparisons)
}

// Returns the comparisons that keep the roll from a full approval.
pub fn Judgement.failures(self) -> List<Comparison> {
  claim result == @comparisons.filter(one => one.difference.total > one.tolerance.approve)
  claim result.is_empty() == (@verdict() == :approve)

  failures_among(@comparisons)
}

// Returns the failure that decided the verdict.
pub fn Judgement.worst_failure(self) -> Comparison? {
  claim never panics
  claim (result is none) == (@verdict() == :approve)
  claim if result is some(worst) { @comparisons.has(worst) and worst.verdict() == @verdict() }
  claim if result is some(worst) {
    any at in 0..@comparisons.size {
      @comparisons[at] == worst and is_first_that_none_outranks(@comparisons, at)
    }
  }

  worst_among(@comparisons)
}

// The worst comparison decides. Nothing is averaged, so no error can make up for another.
fn joint_verdict(comparisons: [Comparison]) -> Verdict {
  if comparisons.any(comparison => comparison.verdict() == :redye) { return :redye }
  if comparisons.all(comparison => comparison.verdict() == :approve) {
    :approve
  } else {
    :separate_rooms
  }
}

fn failures_among(comparisons: [Comparison]) -> List<Comparison> {
  comparisons.filter(comparison => comparison.verdict() != :approve)
}

// Of the failures that decide these comparisons' verdict, returns the one that's furthest over its
// limit for approval. Two readings fail against each other by the same amount, so a tie goes to the
// reading that's furthest from the master, and then to the first.
fn worst_among(comparisons: [Comparison]) -> Comparison? {
  claim (result is none) == (joint_verdict(comparisons) == :approve)
  claim if result is some(worst) {
    worst.verdict() == joint_verdict(comparisons) and any at in 0..comparisons.size {
      comparisons[at] == worst and is_first_that_none_outranks(comparisons, at)
    }
  }

  verdict = joint_verdict(comparisons)
  deciding = failures_among(comparisons).filter(failure => failure.verdict() == verdict)
  deciding.max_by(one => (one.difference.total - one.tolerance.approve, one.distance_from_master))
}

pub data OtherWavelengths { position: Position }

pub OtherWavelengths is Shown {
  fn text(self) -> Text {
    "the reading at {@position} and the master have different wavelengths"
  }
}

pub fn judge(standard: Standard, roll: Roll) -> Judgement fails OtherWavelengths | CoverageError {
  spec booths = standard.booths
  spec readings = roll.readings

  claim never panics except [color.response_out_of_range]
  claim succeeds
    == every reading in readings { reading.reflectance.has_wavelengths_of(standard.master) }

  // No verdict rests on a master, a lamp or a reading that leaves out visible light.
  claim if succeeds {
    standard.master.covers_visible_light()
      and (every booth in booths { booth.light.lamp.power.covers_visible_light() })
      and every reading in readings { reading.reflectance.covers_visible_light() }
  }

  // The verdict is the best one whose limits the whole roll meets under every required lamp.
  claim if succeeds {
    (result.verdict() == :approve) == every booth in booths {
      is_within(
        booth, readings, booth.requirement.from_master.approve,
        booth.requirement.across_roll.approve,
      )
    }
  }

  claim if succeeds {
    (result.verdict() != :redye) == every booth in booths {
      is_within(
        booth,
        readings,
        widest(booth.requirement.from_master),
        widest(booth.requirement.across_roll),
      )
    }
  }

  // Each comparison has the lamp and the positions at which its difference was measured.
  claim if succeeds {
    every comparison in result.comparisons {
      any booth in booths { was_measured(comparison, booth, readings) }
    }
  }

  // No reading is left out under any lamp.
  claim if succeeds {
    every booth in booths {
      covers_master(result.comparisons, booth, readings)
        and covers_across(result.comparisons, booth, readings)
    }
  }

  // The comparisons come in the order of the buyer's lamps, and then of the roll's readings.
  claim if succeeds { is_in_order(result.comparisons, booths, readings) }

  check_wavelengths(standard, roll)

  var comparisons = List<Comparison>()
  for at, booth in standard.booths {
    invariant every comparison in comparisons {
      any done in booths { was_measured(comparison, done, readings) }
    }

    invariant every done in booths[..at] { covers_master(comparisons, done, readings) }
    invariant every done in booths[..at] { covers_across(comparisons, done, readings) }

    // Each booth's comparisons go after those of the booths before it.
    invariant is_in_order(comparisons, booths[..at], readings)

    comparisons.append(compare_with_master(booth, roll.readings))
    comparisons.append(compare_across(booth, roll.readings))
  }

  // Each reading's worst pair stands for all of its pairs.
  prove if every one in comparisons { one.difference.total <= widest(one.tolerance) } {
    every booth in booths {
      every one in readings {
        every other in readings {
          apart(booth, one, other) <= widest(booth.requirement.across_roll)
        }
      }
    }
  }

  Judgement { comparisons }
}

// Fails unless every reading can be compared with the master.
pub fn check_wavelengths(standard: Standard, roll: Roll) fails OtherWavelengths | CoverageError {
  for reading in roll.readings {
    reading.reflectance.check_coverage("each reading of the roll")
    if not reading.reflectance.has_wavelengths_of(standard.master) {
      fail OtherWavelengths { position: reading.position }
    }
  }
}

fn compare_with_master(booth: Booth, readings: [Reading]) -> List<Comparison> {
  proved require every one in readings {
    one.reflectance.has_wavelengths_of(booth.light.lamp.power)
  }

  claim never panics except [color.response_out_of_range]
  claim every comparison in result { was_measured(comparison, booth, readings) }
  claim covers_master(result, booth, readings)
  claim lists_master(result, booth, readings)

  readings.map(reading => {
    difference = booth.scale.difference(booth.master, booth.light.color_of(reading.reflectance))
    Comparison {
      lamp: booth.requirement.lamp,
      position: reading.position,
      reference: :master,
      difference,
      tolerance: booth.requirement.from_master,
      distance_from_master: difference.total,
    }
  })
}

// Once a roll is cut, any two parts of it may meet at a seam, so every pair is measured. Only each
// reading's worst pair is kept, since the others can't change the verdict. A tie goes to the
// reading that comes first, so if all the readings are alike, each is paired with the first.
fn compare_across(booth: Booth, readings: [Reading]) -> List<Comparison> {
  proved require every one in readings {
    one.reflectance.has_wavelengths_of(booth.light.lamp.power)
  }

  claim never panics except [color.response_out_of_range]
  claim every comparison in result { was_measured(comparison, booth, readings) }
  claim covers_across(result, booth, readings)
  claim lists_across(result, booth, readings)

  colors = readings.map(reading => booth.light.color_of(reading.reflectance))
  prove every i, one in readings { identical(colors[i], color_in(booth, one)) }

  List.filled_by(readings.size, i => {
    farthest = colors.find_max_by(other => booth.scale.distance(other, colors[i]))
      else panic("there's at least this reading")
    Comparison {
      lamp: booth.requirement.lamp,
      position: readings[i].position,
      reference: :reading(readings[farthest].position),
      difference: booth.scale.difference(colors[farthest], colors[i]),
      tolerance: booth.requirement.across_roll,
      distance_from_master: booth.scale.distance(booth.master, colors[i]),
    }
  })
}
