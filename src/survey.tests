import ./grays { Shading, both_lamps, gray, roll_of, sample, verdict_alone }

test "a slow drift passes in parts that it fails as a whole" {
  roll = roll_of([49.2, 49.8, 50.4, 50.7, 51.0].flat_map(level => List.filled(3, gray(level))))
  survey = Survey.new(both_lamps(), roll)
  expect List.filled_by(5, end => survey.verdict(Span { start: 0, end }))
    == [:approve, :approve, :approve, :separate_rooms, :redye]
  expect survey.verdict(Span { start: 1, end: 4 }) == :approve
}

test "opposite errors at two edges fail every span that has their distance" {
  even = List.filled(3, gray(50.0))
  roll = roll_of(even + [sample(50.0, 50.9), gray(50.0), sample(50.0, 49.1)] + even)
  survey = Survey.new(both_lamps(), roll)
  expect survey.verdict(Span { start: each(0, 1), end: each(1, 2) }) == :redye
  expect survey.verdict(Span { start: 2, end: 2 }) == :approve
}

test "each span has the verdict of its readings alone" (shadings: [Shading; 5]) {
  in_order = roll_of(shadings.flat_map(shading => shading.samples()))
  roll = Roll.new(in_order.readings.reversed())
  survey = Survey.new(both_lamps(), roll)
  for end, to in survey.distances {
    for start, from in survey.distances[..=end] {
      expect survey.verdict(Span { start, end })
        == verdict_alone(roll, meters => from <= meters <= to)
    }
  }
}
