import ./helpers { aim_at, evening_on, shore, wait, wait_for_ending, wall }

test "a call brings a goat home, and that ends the evening" {
  var evening = evening_on(shore)
  evening.call(:shout)
  wait(edit evening, 100)
  expect evening.ending() == :all_home and evening.now == 30 and evening.voice == 7
}

test "it gets dark" {
  var evening = evening_on(shore, daylight_seconds: 20)
  wait(edit evening, 499)
  expect evening.ending() is none
  wait(edit evening, 1)
  evening.call(:shout)
  expect evening.ending() == :dark and evening.voice == 10
}

test "a call can be sent with just the voice that it costs, but not with less" {
  (call, cost) = each((Call.shout, 3), (Call.murmur, 1))
  voice = Size(each(0..5))
  var evening = evening_on(shore, voice)
  evening.call(call)
  expect evening.voice == if voice >= cost { voice - cost } else { voice }
  expect evening.rays.is_empty() == (voice < cost)
}

test "the last of the voice can still bring a goat home" {
  var evening = evening_on(shore, voice: 1)
  evening.call(:murmur)
  wait(edit evening, 100)
  expect evening.ending() == :all_home
}

test "with no voice, the evening ends once everything is still" {
  var evening = evening_on(shore, voice: 1)
  aim_at(edit evening, 270)
  evening.call(:murmur)
  expect evening.ending() is none
  wait(edit evening, 20)
  expect evening.ending() == :voiceless
}

test "rowing takes time, and stops at the shore, a rock or the edge of the map" {
  (way, x, y) = each((Compass.north, 3, 3), (Compass.east, 5, 4), (Compass.west, 0, 4))
  var evening = evening_on(shore)
  for tick in 1..=30 {
    evening.row(way)
    evening.tick()
    if tick == 3 { expect evening.boat == Tile { x: 3, y: 4 }.toward(way) }
  }

  expect evening.boat == Tile { x, y }
}
