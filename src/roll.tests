import ./outcomes { outcome }
import ./samples { bands }

fn at(meters: Meters, lane: Lane) -> Reading {
  Reading { position: Position { meters, lane }, reflectance: bands(0.2, 0.2, 0.2) }
}

test "readings may come in any order" {
  readings = [
    at(5, :right),
    at(0, :left),
    at(5, :left),
    at(0, :right),
    at(5, :middle),
    at(0, :middle),
  ]
  expect Roll.new(readings).readings == readings
  expect Roll.new(readings).distances() == [0, 5]
}

test "a roll with no readings is refused" { expect Roll.new([]) fails :no_readings }

test "a lane that wasn't read is named" {
  skipped = each(Lane.all)
  var readings = Lane.all.map(lane => at(0, lane))
  readings.append(Lane.all.filter(lane => lane != skipped).map(lane => at(12.5, lane)))
  expect Roll.new(readings) fails RollError.not_read(position)
    and position == at(12.5, skipped).position
}

test "a position that was read twice is named" {
  expect Roll.new([at(0, :left), at(0, :middle), at(0, :right), at(0, :middle)]) fails :read_twice(
    Position { lane: :middle, .. }
  )
}

// Tries a roll that's read in every lane at these distances, the right first.
fn roll_read_at(distances: [Meters], length: Meters?) -> Text {
  readings = distances.flat_map(meters => Lane.all.reversed().map(lane => at(meters, lane)))
  outcome(() => Roll.new(readings, length))
}

test roll_read_at {
  [5, 12], none           => "accepted"
  [0, 30], 30             => "accepted"
  [5000, 0.001, 0], 5000  => "accepted"
  [0], 0                  => "accepted"
  [], 30                  => "there's no reading at 0 m left"
  [0.001, 30], 30         => "there's no reading at 0 m left"
  [40, 5], 30             => "there's no reading at 0 m left"
  [0, 29.999], 30         => "there's no reading at 30 m left"
  [0, 30.001], 30         => "there's no reading at 30 m left"
  [0, 30, 30.001], 30     => "the reading at 30.001 m right is beyond the roll's length"
  [40, 0, 50, 30, 35], 30 => "the reading at 40 m right is beyond the roll's length"
  [0, 1], 0               => "the reading at 1 m right is beyond the roll's length"
  [0, 30, 30], 30         => "there are two readings at 30 m right"
}

test "a fault in the length is named before a lane that wasn't read" {
  readings = Lane.all.map(lane => at(0, lane)) + [at(15, :right)]
  expect Roll.new(readings, 30) fails RollError.not_read(unread)
    and unread == at(30, :left).position
  expect Roll.new(readings, 0) fails RollError.beyond_length(beyond)
    and beyond == at(15, :right).position
}

expect "{at(0, :left).position}" == "0 m left"
expect "{at(10, :middle).position}" == "10 m middle"
expect "{at(12.505, :right).position}" == "12.505 m right"
