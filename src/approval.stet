// Judges a roll against a standard.
import ./buyer { Tolerance, Verdict }
import ./difference { Difference }
import ./roll { Position, Reading, Roll }
import ./standard { Booth, Standard }

// What a reading was compared with.
pub type Reference = master | reading(Position)

// How the reading at `position` differs from `reference` under one lamp.
pub data Comparison {
  lamp: Text,
  position: Position,
  reference: Reference,
  difference: Difference,
  tolerance: Tolerance,
}

pub fn Comparison.verdict(self) -> Verdict { @tolerance.verdict(@difference.total) }

// For each lamp in the buyer's order, this has every reading against the master.
pub type Judgement { pub readonly comparisons: List<Comparison> }

// The worst comparison decides. Nothing is averaged, so no error can make up for another.
pub fn Judgement.verdict(self) -> Verdict {
  if @comparisons.any(comparison => comparison.verdict() == :redye) { return :redye }
  if @comparisons.all(comparison => comparison.verdict() == :approve) {
    :approve
  } else {
    :separate_rooms
  }
}

// Returns the comparisons that keep the roll from a full approval.
pub fn Judgement.failures(self) -> List<Comparison> {
  @comparisons.filter(comparison => comparison.verdict() != :approve)
}

// Returns the failure that decided the verdict. Of several, it's the first that's furthest over its
// limit for approval.
pub fn Judgement.worst_failure(self) -> Comparison? {
  verdict = @verdict()
  deciding = @failures().filter(failure => failure.verdict() == verdict)
  deciding.min_by(failure => failure.tolerance.approve - failure.difference.total)
}

pub data OtherWavelengths { position: Position }

pub OtherWavelengths is Shown {
  fn text(self) -> Text {
    "the reading at {@position} and the master have different wavelengths"
  }
}

pub fn judge(standard: Standard, roll: Roll) -> Judgement fails OtherWavelengths {
  for reading in roll.readings {
    if not reading.reflectance.has_wavelengths_of(standard.master) {
      fail OtherWavelengths { position: reading.position }
    }
  }

  var comparisons = List<Comparison>()
  for booth in standard.booths {
    comparisons.append(compare_with_master(booth, roll.readings))
  }

  Judgement { comparisons }
}

fn compare_with_master(booth: Booth, readings: [Reading]) -> List<Comparison> {
  readings.map(reading => Comparison {
    lamp: booth.requirement.lamp,
    position: reading.position,
    reference: :master,
    difference: booth.scale.difference(booth.master, booth.light.color_of(reading.reflectance)),
    tolerance: booth.requirement.from_master,
  })
}
