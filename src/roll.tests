import ./samples { bands }

fn at(meters: Meters, lane: Lane) -> Reading {
  Reading { position: Position { meters, lane }, reflectance: bands(0.2, 0.2, 0.2) }
}

test "readings may come in any order" {
  readings = [
    at(5, :right),
    at(0, :left),
    at(5, :left),
    at(0, :right),
    at(5, :middle),
    at(0, :middle),
  ]
  expect Roll.new(readings).readings == readings
}

test "a roll with no readings is refused" { expect Roll.new([]) fails :no_readings }

test "a lane that wasn't read is named" {
  skipped = each(Lane.all)
  var readings = Lane.all.map(lane => at(0, lane))
  readings.append(Lane.all.filter(lane => lane != skipped).map(lane => at(12.5, lane)))
  expect Roll.new(readings) fails RollError.not_read(position)
    and position == at(12.5, skipped).position
}

test "a position that was read twice is named" {
  expect Roll.new([at(0, :left), at(0, :middle), at(0, :right), at(0, :middle)]) fails :read_twice(
    Position { lane: :middle, .. }
  )
}

expect "{at(0, :left).position}" == "0 m left"
expect "{at(10, :middle).position}" == "10 m middle"
expect "{at(12.505, :right).position}" == "12.505 m right"
