import ./helpers { aim_at, evening_on, shore, wait, wait_for_ending, wall }

test "a call brings a goat home, and that ends the evening" {
  var evening = evening_on(shore)
  evening.call(:shout)
  wait(edit evening, 100)
  expect evening.ending() == :all_home and evening.now == 30 and evening.voice == 7
}

test "it gets dark" {
  var evening = evening_on(shore, daylight_seconds: 20)
  wait(edit evening, 499)
  expect evening.ending() is none
  wait(edit evening, 1)
  evening.call(:shout)
  expect evening.ending() == :dark and evening.voice == 10
}

test "each look brings the dark five seconds sooner" {
  looks = each(0..=3)
  var evening = evening_on(shore, daylight_seconds: 20)
  for _ in 0..looks { evening.look() }
  wait_for_ending(edit evening)
  expect evening.ending() == :dark and evening.now == 500 - 125 * looks and evening.looks == looks
}

test "a look needs more than five seconds of light" {
  (ticks, looks, light) = each((374, 1, 1), (375, 0, 125), (500, 0, 0))
  var evening = evening_on(shore, daylight_seconds: 20)
  wait(edit evening, ticks)
  evening.look()
  expect evening.looks == looks and evening.light() == light
}

test "there's no looking once the goats are home" {
  var evening = evening_on(shore)
  evening.call(:shout)
  wait(edit evening, 30)
  evening.look()
  expect evening.ending() == :all_home and evening.looks == 0
}

test "a call needs a breath, and enough voice" {
  var evening = evening_on(wall, voice: 5)
  aim_at(edit evening, 270)
  evening.call(:shout)
  wait(edit evening, 14)
  evening.call(:murmur)
  wait(edit evening, 1)
  evening.call(:shout)
  expect evening.calls == [:shout]
  evening.call(:murmur)
  expect evening.voice == 1 and evening.aim == 270
}

// The shout went due west, where there's nothing to hear it, and no call is waiting.
fn just_shouted(voice: Size = 10) -> Evening {
  var evening = evening_on(shore, voice)
  aim_at(edit evening, 270)
  evening.press(:shout)
  evening
}

test "a press is ignored for 0.2 seconds after a call, waits until 0.6, and then goes at once" {
  ticks = each(0..=17)
  var evening = just_shouted()
  wait(edit evening, ticks)
  evening.press(:murmur)
  while evening.now < 40 {
    is_sent = ticks >= 5 and evening.now >= 15
    expect evening.voice == if is_sent { 6 } else { 7 }
    expect (evening.waiting?.call == :murmur) == (ticks >= 5 and not is_sent)
    evening.tick()
  }
}

test "a waiting call goes just as if its key were pressed when it's due" {
  (call, row_at) = (each(Call.all), each(5..15))
  var early = just_shouted(), on_time = just_shouted()
  for tick in 0..15 {
    if tick == 5 { early.press(call) }
    if tick == row_at {
      early.row(:east)
      early.turn(:right)
      on_time.row(:east)
      on_time.turn(:right)
    }

    early.tick()
    on_time.tick()
  }

  on_time.press(call)
  expect early == on_time and early.calls == [:shout, call]
}

test "a later press takes a waiting call's place, if there's voice for it" {
  (voice, sent) = each((6, Call.shout), (5, Call.murmur))
  var evening = just_shouted(Size(voice))
  wait(edit evening, 5)
  evening.press(:murmur)
  evening.press(:shout)
  wait(edit evening, 60)
  expect evening.calls == [:shout, sent]
}

test "all isn't still while a call waits" {
  var evening = just_shouted()
  wait(edit evening, 12)
  expect evening.is_still()
  evening.press(:shout)
  expect not evening.is_still()
}

// The first shout brings the goat home at tick 30, and the third is due 15 ticks after the second.
test "a waiting call is dropped if the last goat comes home before it's due, or just as it is" {
  second_at = each(15, 16)
  var evening = evening_on(shore)
  evening.press(:shout)
  wait(edit evening, second_at)
  evening.press(:shout)
  wait(edit evening, 5)
  evening.press(:shout)
  expect evening.waiting?.call == :shout
  wait(edit evening, 20)
  evening.press(:shout)
  expect evening.ending() == :all_home and evening.now == 30 and evening.waiting is none
  expect evening.calls.size == 2 and evening.voice == 4
}

test "a call can be sent with just the voice that it costs, but not with less" {
  (call, cost) = each((Call.shout, 3), (Call.murmur, 1))
  voice = Size(each(0..5))
  var evening = evening_on(shore, voice)
  evening.call(call)
  expect evening.voice == if voice >= cost { voice - cost } else { voice }
  expect evening.rays.is_empty() == (voice < cost)
}

test "the last of the voice can still bring a goat home" {
  var evening = evening_on(shore, voice: 1)
  evening.call(:murmur)
  wait(edit evening, 100)
  expect evening.ending() == :all_home
}

test "with no voice, the evening ends once everything is still" {
  var evening = evening_on(shore, voice: 1)
  aim_at(edit evening, 270)
  evening.call(:murmur)
  expect evening.ending() is none
  wait(edit evening, 20)
  expect evening.ending() == :voiceless
}

test "rowing takes time, and stops at the shore, a rock or the edge of the map" {
  (way, x, y) = each((Compass.north, 3, 3), (Compass.east, 5, 4), (Compass.west, 0, 4))
  var evening = evening_on(shore)
  for tick in 1..=30 {
    evening.row(way)
    evening.tick()
    if tick == 3 { expect evening.boat == Tile { x: 3, y: 4 }.toward(way) }
  }

  expect evening.boat == Tile { x, y }
}
