// The readings that a colorist takes from one roll.
import ./spectrum { Reflectance }

pub type Lane = left | middle | right

// A distance from the start of the roll, to a millimeter.
pub type Meters = Length where it >= 0
pub type Length = Decimal(3)

pub data Position { meters: Meters, lane: Lane }

pub Position is Shown {
  fn text(self) -> Text { "{@meters.text().without_trailing_zeros()} m {@lane.name}" }
}

pub data Reading { position: Position, reflectance: Reflectance }

pub type RollError = no_readings | read_twice(Position) | not_read(Position)

pub RollError is Shown {
  fn text(self) -> Text {
    match self {
      :no_readings => "the roll has no readings"
      :read_twice(position) => "there are two readings at {position}"
      :not_read(position) => "there's no reading at {position}"
    }
  }
}

// `length` is none if it wasn't given.
pub type Roll { pub readonly readings: List<Reading>, pub readonly length: Meters? }
  claim is_complete(@readings)
  claim if @length is some(end) { spans(@readings, end) }

// A roll has readings, a position names just one of them, and wherever the roll was read, it was
// read at both edges and the middle.
spec fn is_complete(readings: [Reading]) -> Bool {
  readings.size > 0 and has_distinct_positions(readings) and every reading in readings {
    meters = reading.position.meters
    is_read(readings, Position { meters, lane: :left })
      and is_read(readings, Position { meters, lane: :middle })
      and is_read(readings, Position { meters, lane: :right })
  }
}

// Whether every lane was read at both ends, and nothing was read beyond.
spec fn spans(readings: [Reading], end: Meters) -> Bool {
  (every lane: Lane {
    is_read(readings, Position { meters: 0, lane })
      and is_read(readings, Position { meters: end, lane })
  }) and every reading in readings { reading.position.meters <= end }
}

spec fn has_distinct_positions(readings: [Reading]) -> Bool {
  every i in 0..readings.size {
    every j in 0..i { readings[i].position != readings[j].position }
  }
}

spec fn is_read(readings: [Reading], position: Position) -> Bool {
  any reading in readings { reading.position == position }
}

// The readings may come in any order, which is kept. Without a length, there's no telling whether
// some were lost from either end.
pub fn Roll.new(take readings: List<Reading>, length: Meters? = none) -> Roll fails RollError {
  claim succeeds == is_complete(old readings)
  claim if succeeds {
    identical(result.readings, old readings) and result.length == length
  }

  claim if fails :not_read(position) { not is_read(old readings, position) }
  claim if fails :read_twice(position) {
    (old readings).count(reading => reading.position == position) >= 2
  }

  if readings.is_empty() { fail :no_readings }

  var positions = Set<Position>()
  for at, reading in readings {
    invariant every position: Position {
      positions.has(position) == is_read(readings[..at], position)
    }

    invariant has_distinct_positions(readings[..at])

    if positions.has(reading.position) { fail :read_twice(reading.position) }
    _ = positions.add(reading.position)
  }

  for reading in readings {
    for lane in Lane.all {
      beside = Position { ..reading.position, lane }
      if not positions.has(beside) { fail :not_read(beside) }
    }
  }

  Roll { readings, length }
}
