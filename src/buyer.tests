test "a difference that equals a limit is within it" {
  tolerance = Tolerance { approve: 0.8, separate_rooms: 1.5 }
  expect tolerance.verdict(0.80) == :approve
  expect tolerance.verdict(0.81) == :separate_rooms
  expect tolerance.verdict(1.50) == :separate_rooms
  expect tolerance.verdict(1.51) == :redye
}

test "with no limit for separate rooms, any miss is a redye" {
  expect Tolerance { approve: 0 }.verdict(0) == :approve
  expect Tolerance { approve: 0 }.verdict(0.01) == :redye
}
