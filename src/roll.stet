// The readings that a colorist takes from one roll.
import ./spectrum { Reflectance }

pub type Lane = left | middle | right

// A distance from the start of the roll, to a millimeter.
pub type Meters = Length where it >= 0
pub type Length = Decimal(3)

pub fn meters_text(meters: Length) -> Text { meters.text().without_trailing_zeros() }

pub data Position { meters: Meters, lane: Lane }

pub Position is Shown {
  fn text(self) -> Text { "{meters_text(@meters)} m {@lane.name}" }
}

pub data Reading { position: Position, reflectance: Reflectance }

// A part of a roll, which has the readings at both of its ends.
pub data Stretch { from: Meters, to: Meters }

pub spec fn Stretch.has(self, reading: Reading) -> Bool { @from <= reading.position.meters <= @to }

pub type RollError =
  | no_readings
  | read_twice(Position)
  | not_read(Position)
  | beyond_length(Position)

pub RollError is Shown {
  fn text(self) -> Text {
    match self {
      :no_readings => "the roll has no readings"
      :read_twice(position) => "there are two readings at {position}"
      :not_read(position) => "there's no reading at {position}"
      :beyond_length(position) => "the reading at {position} is beyond the roll's length"
    }
  }
}

// `length` is none if it wasn't given.
pub type Roll { pub readonly readings: List<Reading>, pub readonly length: Meters? }
  claim is_complete(@readings)
  claim if @length is some(end) { spans(@readings, end) }

// A roll has readings, a position names just one of them, and wherever the roll was read, it was
// read at both edges and the middle.
spec fn is_complete(readings: [Reading]) -> Bool {
  readings.size > 0 and has_distinct_positions(readings) and every reading in readings {
    meters = reading.position.meters
    is_read(readings, Position { meters, lane: :left })
      and is_read(readings, Position { meters, lane: :middle })
      and is_read(readings, Position { meters, lane: :right })
  }
}

// Whether every lane was read at both ends, and nothing was read beyond.
spec fn spans(readings: [Reading], end: Meters) -> Bool {
  (every lane: Lane {
    is_read(readings, Position { meters: 0, lane })
      and is_read(readings, Position { meters: end, lane })
  }) and every reading in readings { reading.position.meters <= end }
}

spec fn has_distinct_positions(readings: [Reading]) -> Bool {
  every i in 0..readings.size {
    every j in 0..i { readings[i].position != readings[j].position }
  }
}

spec fn is_read(readings: [Reading], position: Position) -> Bool {
  any reading in readings { reading.position == position }
}

// The readings may come in any order, which is kept. Without a length, there's no telling whether
// some were lost from either end.
pub fn Roll.new(take readings: List<Reading>, length: Meters? = none) -> Roll fails RollError {
  claim succeeds
    == (is_complete(old readings)
      and if length is some(end) { spans(old readings, end) } else { true })
  claim if succeeds {
    identical(result.readings, old readings) and result.length == length
  }

  claim if fails :not_read(position) { not is_read(old readings, position) }
  claim if fails :read_twice(position) {
    (old readings).count(reading => reading.position == position) >= 2
  }

  // A fault in the length is named before any other.
  claim if length is some(end) {
    first = Position { meters: 0, lane: :left }
    last = Position { meters: end, lane: :left }
    if not is_read(old readings, first) {
      fails :not_read(position) and position == first
    } else if not is_read(old readings, last) {
      fails :not_read(position) and position == last
    } else if (old readings).first_where(reading => reading.position.meters > end) is some(beyond) {
      fails :beyond_length(position) and position == beyond.position
    }
  }

  if length is some(end) { check_length(readings, end) }
  if readings.is_empty() { fail :no_readings }

  var positions = Set<Position>()
  for at, reading in readings {
    invariant every position: Position {
      positions.has(position) == is_read(readings[..at], position)
    }

    invariant has_distinct_positions(readings[..at])

    if positions.has(reading.position) { fail :read_twice(reading.position) }
    _ = positions.add(reading.position)
  }

  for reading in readings {
    for lane in Lane.all {
      beside = Position { ..reading.position, lane }
      if not positions.has(beside) { fail :not_read(beside) }
    }
  }

  Roll { readings, length }
}

// The left edge stands for each end, since the other lanes have to be read wherever it is.
fn check_length(readings: [Reading], length: Meters) fails RollError {
  for meters in [Meters(0), length] {
    edge = Position { meters, lane: :left }
    if not readings.any(reading => reading.position == edge) { fail :not_read(edge) }
  }

  if readings.first_where(reading => reading.position.meters > length) is some(beyond) {
    fail :beyond_length(beyond.position)
  }
}

// Whether these are all the distances at which the roll was read, in rising order.
pub spec fn Roll.is_read_at_just(self, distances: [Meters]) -> Bool {
  distances.size > 0
    and (every j in 0..distances.size {
      every i in 0..j { distances[i] < distances[j] }
    })
    and (every reading in @readings { distances.has(reading.position.meters) })
    and every meters in distances {
      any reading in @readings { reading.position.meters == meters }
    }
}

// Returns each distance at which the roll was read, in rising order.
pub fn Roll.distances(self) -> List<Meters> {
  claim never panics
  claim @is_read_at_just(result)

  @readings
    .filter(reading => reading.position.lane == :left)
    .map(reading => reading.position.meters)
    .sorted()
}
