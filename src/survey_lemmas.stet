// Steps from a survey's sections back to the roll's readings. None of this runs.
part of survey

proof fn a_section_is_near_if_its_readings_are(
  standard: Standard,
  roll: Roll,
  section: Section,
  meters: Meters,
  grade: Grade,
) {
  require section.is_of(standard, roll, meters)

  claim section.is_near(standard.booths, grade) == every one in roll.readings {
    if one.position.meters == meters { matches_master(standard, one, grade) }
  }
}

proof fn sections_are_alike_if_their_readings_are(
  standard: Standard,
  roll: Roll,
  first: Section,
  here: Meters,
  second: Section,
  there: Meters,
  grade: Grade,
) {
  require first.is_of(standard, roll, here), second.is_of(standard, roll, there)

  claim first.is_like(second, standard.booths, grade) == every one in roll.readings {
    every other in roll.readings {
      if one.position.meters == here and other.position.meters == there {
        readings_match(standard, one, other, grade)
      }
    }
  }
}

proof fn spans_match_if_their_sections_do(survey: Survey, one: Span, other: Span, grade: Grade) {
  require survey.has(one), survey.has(other)

  spec booths = survey.standard.booths
  spec sections = survey.sections

  claim stretches_match(
    survey.standard,
    survey.roll,
    survey.stretch(one),
    survey.stretch(other),
    grade,
  )
    == every i in one.start..=one.end {
      every j in other.start..=other.end { sections[i].is_like(sections[j], booths, grade) }
    }

  prove every i in 0..sections.size {
    every j in 0..sections.size {
      sections[i].is_like(sections[j], booths, grade) == every a in survey.roll.readings {
        every b in survey.roll.readings {
          if a.position.meters == survey.distances[i] and b.position.meters == survey.distances[j] {
            readings_match(survey.standard, a, b, grade)
          }
        }
      }
    }
  } by {
    sections_are_alike_if_their_readings_are(
      survey.standard,
      survey.roll,
      sections[i],
      survey.distances[i],
      sections[j],
      survey.distances[j],
      grade,
    )
  }
}

proof fn a_span_passes_if_its_sections_do(survey: Survey, span: Span, grade: Grade) {
  require survey.has(span)

  spec booths = survey.standard.booths
  spec sections = survey.sections

  claim passes(survey.standard, survey.roll, survey.stretch(span), grade)
    == sections_pass(booths, sections, span.start, span.end, grade)

  spans_match_if_their_sections_do(survey, span, span, grade)
  prove every i in 0..sections.size {
    every j in 0..sections.size {
      sections[i].is_like(sections[j], booths, grade)
        == sections[j].is_like(sections[i], booths, grade)
    }
  }

  prove every i in 0..sections.size {
    sections[i].is_near(booths, grade) == every one in survey.roll.readings {
      if one.position.meters == survey.distances[i] { matches_master(survey.standard, one, grade) }
    }
  } by {
    a_section_is_near_if_its_readings_are(
      survey.standard,
      survey.roll,
      sections[i],
      survey.distances[i],
      grade,
    )
  }
}

proof fn passing_is_the_same_alone(
  standard: Standard,
  roll: Roll,
  stretch: Stretch,
  alone: Roll,
  grade: Grade,
) {
  require has_just(alone, roll, stretch)

  claim passes(standard, roll, stretch, grade) == all_match(standard, alone.readings, grade)
}

pub proof fn a_verdict_rests_on_pairs(standard: Standard, roll: Roll) {
  claim if judge(standard, roll) returns judgement {
    (judgement.verdict() == :approve) == all_match(standard, roll.readings, :approve)
  }

  claim if judge(standard, roll) returns judgement {
    (judgement.verdict() != :redye) == all_match(standard, roll.readings, :separate_rooms)
  }

  matching_is_being_within_limits(standard, roll.readings, :approve)
  matching_is_being_within_limits(standard, roll.readings, :separate_rooms)
}

proof fn matching_is_being_within_limits(standard: Standard, readings: [Reading], grade: Grade) {
  claim all_match(standard, readings, grade) == every booth in standard.booths {
    is_within(
      booth,
      readings,
      limit_for(grade, booth.requirement.from_master),
      limit_for(grade, booth.requirement.across_roll),
    )
  }
}
