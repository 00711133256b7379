// The terms in which this module states its claims. None of this runs.
part of survey

// The verdict of the stretch's readings, taken by themselves.
pub spec fn verdict_of(standard: Standard, roll: Roll, stretch: Stretch) -> Verdict {
  opaque
  if passes(standard, roll, stretch, :approve) { return :approve }
  if passes(standard, roll, stretch, :separate_rooms) { :separate_rooms } else { :redye }
}

pub spec fn passes(standard: Standard, roll: Roll, stretch: Stretch, grade: Grade) -> Bool {
  opaque
  stretches_match(standard, roll, stretch, stretch, grade) and every one in roll.readings {
    if stretch.has(one) { matches_master(standard, one, grade) }
  }
}

pub spec fn stretches_match(
  standard: Standard,
  roll: Roll,
  first: Stretch,
  second: Stretch,
  grade: Grade,
) -> Bool {
  opaque
  every one in roll.readings {
    every other in roll.readings {
      if first.has(one) and second.has(other) { readings_match(standard, one, other, grade) }
    }
  }
}

pub spec fn all_match(standard: Standard, readings: [Reading], grade: Grade) -> Bool {
  opaque
  every one in readings {
    matches_master(standard, one, grade)
      and every other in readings { readings_match(standard, one, other, grade) }
  }
}

pub spec fn matches_master(standard: Standard, one: Reading, grade: Grade) -> Bool {
  opaque
  every booth in standard.booths {
    off_master(booth, one) <= limit_for(grade, booth.requirement.from_master)
  }
}

pub spec fn readings_match(standard: Standard, one: Reading, other: Reading, grade: Grade) -> Bool {
  opaque
  every booth in standard.booths {
    limit = limit_for(grade, booth.requirement.across_roll)
    apart(booth, one, other) <= limit and apart(booth, other, one) <= limit
  }
}

// The stretch between two of the survey's distances, for any indexes.
pub spec fn Survey.between(self, start: Int, end: Int) -> Stretch {
  Stretch { from: @distances.get(start) else 0, to: @distances.get(end) else 0 }
}

// Whether `alone` has all the roll's readings in this stretch, and no others.
pub spec fn has_just(alone: Roll, roll: Roll, stretch: Stretch) -> Bool {
  (every one in alone.readings {
    stretch.has(one) and any same in roll.readings { identical(same, one) }
  })
    and every one in roll.readings {
      if stretch.has(one) {
        any same in alone.readings { identical(same, one) }
      }
    }
}

// Whether these are the colors of just the readings at this distance.
spec fn are_colors_at(colors: [Color], booth: Booth, roll: Roll, meters: Meters) -> Bool {
  opaque
  (every color in colors {
    any one in roll.readings {
      one.position.meters == meters and identical(color, color_in(booth, one))
    }
  })
    and every one in roll.readings {
      if one.position.meters == meters {
        any color in colors { identical(color, color_in(booth, one)) }
      }
    }
}

spec fn Section.is_of(self, standard: Standard, roll: Roll, meters: Meters) -> Bool {
  opaque
  @colors.size == standard.booths.size
    and every at, booth in standard.booths { are_colors_at(@colors[at], booth, roll, meters) }
}

spec fn Section.is_near(self, booths: [Booth], grade: Grade) -> Bool {
  opaque
  @colors.size == booths.size and every at, booth in booths {
    every color in @colors[at] {
      booth.scale.distance(booth.master, color) <= limit_for(grade, booth.requirement.from_master)
    }
  }
}

spec fn Section.is_like(self, other: Section, booths: [Booth], grade: Grade) -> Bool {
  opaque
  @colors.size == booths.size
    and other.colors.size == booths.size
    and every at, booth in booths { colors_match(booth, @colors[at], other.colors[at], grade) }
}

spec fn colors_match(booth: Booth, colors: [Color], others: [Color], grade: Grade) -> Bool {
  opaque
  limit = limit_for(grade, booth.requirement.across_roll)
  every color in colors {
    every other in others {
      booth.scale.distance(other, color) <= limit and booth.scale.distance(color, other) <= limit
    }
  }
}

spec fn sections_pass(
  booths: [Booth],
  sections: [Section],
  start: Int,
  end: Int,
  grade: Grade,
) -> Bool {
  0 <= start and end < sections.size and every i in start..=end {
    sections[i].is_near(booths, grade)
      and every j in i..=end { sections[i].is_like(sections[j], booths, grade) }
  }
}

spec fn are_stops(stops: [Size], booths: [Booth], sections: [Section], grade: Grade) -> Bool {
  opaque
  stops.size == sections.size and every start in 0..sections.size {
    every end in start..sections.size {
      (end < stops[start]) == sections_pass(booths, sections, start, end, grade)
    }
  }
}
