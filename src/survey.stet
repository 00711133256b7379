// Finds the verdict that each stretch of a roll would get as a roll of its own, without judging
// each one anew. That works because a verdict rests only on single readings and on pairs.
part survey_terms, survey_lemmas

import ./approval {
  OtherWavelengths, apart, check_wavelengths, color_in, is_within, judge, limit_for, off_master,
}
import ./buyer { Grade, Verdict }
import ./color { Color }
import ./roll { Meters, Reading, Roll, Stretch }
import ./spectrum { CoverageError }
import ./standard { Booth, Standard }

// The distances from one to another, both included, as indexes into a survey's `distances`.
pub data Span { start: Size, end: Size }

// The colors of the readings at one distance, with a list for each booth.
data Section { colors: List<List<Color>> }

// A span gets a grade, or a better one, if it ends before that grade's stop for its start.
pub type Survey {
  pub readonly standard: Standard,
  pub readonly roll: ProofOnly<Roll>,
  pub readonly distances: List<Meters>,
  sections: List<Section>,
  approve_stops: List<Size>,
  separate_rooms_stops: List<Size>,
}
  claim @roll.is_read_at_just(@distances)
  claim @sections.size == @distances.size
    and every at, section in @sections { section.is_of(@standard, @roll, @distances[at]) }
  claim are_stops(@approve_stops, @standard.booths, @sections, :approve)
  claim are_stops(@separate_rooms_stops, @standard.booths, @sections, :separate_rooms)

pub fn Survey.new(standard: Standard, roll: Roll) -> Survey fails OtherWavelengths | CoverageError {
  claim succeeds
    == every reading in roll.readings { reading.reflectance.has_wavelengths_of(standard.master) }
  claim if succeeds {
    identical(result.standard, standard) and identical(result.roll, roll)
  }

  check_wavelengths(standard, roll)

  distances = roll.distances()
  sections = distances.map(meters => section_at(standard, roll, meters))
  Survey {
    standard,
    roll: proof_only(roll),
    distances,
    sections,
    approve_stops: find_stops(standard.booths, sections, :approve),
    separate_rooms_stops: find_stops(standard.booths, sections, :separate_rooms),
  }
}

pub fn Survey.has(self, span: Span) -> Bool { span.start <= span.end < @distances.size }

pub fn Survey.stretch(self, span: Span) -> Stretch {
  Stretch { from: @distances[span.start], to: @distances[span.end] }
}

pub fn Survey.verdict(self, span: Span) -> Verdict {
  require @has(span)

  claim result == verdict_of(@standard, @roll, @stretch(span))

  proof a_span_passes_if_its_sections_do(self, span, :approve)
  proof a_span_passes_if_its_sections_do(self, span, :separate_rooms)

  if span.end < @approve_stops[span.start] { return :approve }
  if span.end < @separate_rooms_stops[span.start] { :separate_rooms } else { :redye }
}

// Whether every reading of one span is close enough to every reading of the other for full
// approval.
pub fn Survey.can_meet(self, one: Span, other: Span) -> Bool {
  require @has(one), @has(other)

  claim result == stretches_match(@standard, @roll, @stretch(one), @stretch(other), :approve)

  proof spans_match_if_their_sections_do(self, one, other, :approve)

  @sections[one.start..=one.end].all(section => {
    @sections[other.start..=other.end].all(
      beside => are_alike(@standard.booths, section, beside, :approve)
    )
  })
}

// The verdict that a survey gives a stretch is the one that `judge` gives its readings alone.
pub proof fn a_stretch_is_judged_as_a_roll(
  standard: Standard,
  roll: Roll,
  stretch: Stretch,
  alone: Roll,
) {
  require has_just(alone, roll, stretch)

  claim if judge(standard, alone) returns judgement {
    judgement.verdict() == verdict_of(standard, roll, stretch)
  }

  a_verdict_rests_on_pairs(standard, alone)

  // The two grades together settle the verdict.
  passing_is_the_same_alone(standard, roll, stretch, alone, :approve)
  passing_is_the_same_alone(standard, roll, stretch, alone, :separate_rooms)
}

fn section_at(standard: Standard, roll: Roll, meters: Meters) -> Section {
  claim result.is_of(standard, roll, meters)

  readings = roll.readings.filter(reading => reading.position.meters == meters)
  colors = standard.booths.map(booth => {
    readings.map(reading => booth.light.color_of(reading.reflectance))
  })

  Section { colors }
}

// Returns, for each start, the first end at which a span misses the grade. If none does, that's the
// number of sections.
fn find_stops(booths: [Booth], sections: [Section], grade: Grade) -> List<Size> {
  proved require every section in sections { section.colors.size == booths.size }

  claim are_stops(result, booths, sections, grade)

  var stops = List.filled(sections.size, Size(0)), stop = sections.size

  // A span can't get further than the one that starts just after it, and up to there, only the
  // pairs with its own first section are new.
  for start, first in reverse sections {
    invariant stops.size == sections.size and start <= stop <= sections.size
    invariant every end in start..sections.size {
      (end < stop) == sections_pass(booths, sections, start, end, grade)
    }

    if not is_near_master(booths, first, grade) {
      stop = start
    } else if sections[start..stop].find_where(other => not are_alike(booths, first, other, grade))
        is some(offset) {
      stop = start + offset
    }

    stops[start] = stop
  }

  stops
}

fn is_near_master(booths: [Booth], section: Section, grade: Grade) -> Bool {
  require section.colors.size == booths.size

  claim result == section.is_near(booths, grade)

  for at, booth in booths {
    for color in section.colors[at] {
      total = booth.scale.distance(booth.master, color)
      if not booth.requirement.from_master.allows(total, grade) { return false }
    }
  }

  true
}

fn are_alike(booths: [Booth], one: Section, other: Section, grade: Grade) -> Bool {
  require one.colors.size == booths.size, other.colors.size == booths.size

  claim result == one.is_like(other, booths, grade)

  for at, booth in booths {
    if not are_alike_in(booth, one.colors[at], other.colors[at], grade) { return false }
  }

  true
}

// Each pair is measured both ways, as `judge` does, since it isn't proved that they round alike.
fn are_alike_in(booth: Booth, colors: [Color], others: [Color], grade: Grade) -> Bool {
  claim result == colors_match(booth, colors, others, grade)

  tolerance = booth.requirement.across_roll
  colors.all(color => others.all(other => {
    tolerance.allows(booth.scale.distance(other, color), grade)
      and tolerance.allows(booth.scale.distance(color, other), grade)
  }))
}
