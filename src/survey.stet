// Finds the verdict that each stretch of a roll would get as a roll of its own, without judging
// each one anew. That works because a verdict rests only on single readings and on pairs.
import ./approval { OtherWavelengths, check_wavelengths }
import ./buyer { Grade, Verdict }
import ./color { Color }
import ./roll { Meters, Roll }
import ./spectrum { CoverageError }
import ./standard { Booth, Standard }

// The distances from one to another, both included, as indexes into a survey's `distances`.
pub data Span { start: Size, end: Size }

// The colors of the readings at one distance, with a list for each booth.
data Section { colors: List<List<Color>> }

// A span gets a grade, or a better one, if it ends before that grade's stop for its start.
pub type Survey {
  pub readonly standard: Standard,
  pub readonly distances: List<Meters>,
  sections: List<Section>,
  approve_stops: List<Size>,
  separate_rooms_stops: List<Size>,
}

pub fn Survey.new(standard: Standard, roll: Roll) -> Survey fails OtherWavelengths | CoverageError {
  check_wavelengths(standard, roll)

  distances = roll.distances()
  sections = distances.map(meters => section_at(standard, roll, meters))
  Survey {
    standard,
    distances,
    sections,
    approve_stops: find_stops(standard.booths, sections, :approve),
    separate_rooms_stops: find_stops(standard.booths, sections, :separate_rooms),
  }
}

pub fn Survey.verdict(self, span: Span) -> Verdict {
  if span.end < @approve_stops[span.start] { return :approve }
  if span.end < @separate_rooms_stops[span.start] { :separate_rooms } else { :redye }
}

// Whether every reading of one span is close enough to every reading of the other for full
// approval.
pub fn Survey.can_meet(self, one: Span, other: Span) -> Bool {
  @sections[one.start..=one.end].all(section => {
    @sections[other.start..=other.end].all(
      beside => are_alike(@standard.booths, section, beside, :approve)
    )
  })
}

fn section_at(standard: Standard, roll: Roll, meters: Meters) -> Section {
  readings = roll.readings.filter(reading => reading.position.meters == meters)
  colors = standard.booths.map(booth => {
    readings.map(reading => booth.light.color_of(reading.reflectance))
  })

  Section { colors }
}

// Returns, for each start, the first end at which a span misses the grade. If none does, that's the
// number of sections.
fn find_stops(booths: [Booth], sections: [Section], grade: Grade) -> List<Size> {
  var stops = List.filled(sections.size, Size(0)), stop = sections.size

  // A span can't get further than the one that starts just after it, and up to there, only the
  // pairs with its own first section are new.
  for start, first in reverse sections {
    if not is_near_master(booths, first, grade) {
      stop = start
    } else if sections[start..stop].find_where(other => not are_alike(booths, first, other, grade))
        is some(offset) {
      stop = start + offset
    }

    stops[start] = stop
  }

  stops
}

fn is_near_master(booths: [Booth], section: Section, grade: Grade) -> Bool {
  for at, booth in booths {
    for color in section.colors[at] {
      total = booth.scale.distance(booth.master, color)
      if not booth.requirement.from_master.allows(total, grade) { return false }
    }
  }

  true
}

fn are_alike(booths: [Booth], one: Section, other: Section, grade: Grade) -> Bool {
  for at, booth in booths {
    for color in one.colors[at] {
      for reference in other.colors[at] {
        total = booth.scale.distance(reference, color)
        if not booth.requirement.across_roll.allows(total, grade) { return false }
      }
    }
  }

  true
}
