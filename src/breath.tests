// The pause between calls, and a call that waits for it to end. forecast.tests has what a look
// foresees of that call.
import ./evening { Call, Evening, Level }
import ./app { play_instead }
import ./grid { Tile }
import ./helpers { aim_at, evening_on, shore, wait, wall }
import ./levels
import ./player { Player, escape, right }

// The shout went due west, where there's nothing to hear it, and no call is waiting.
fn just_shouted(voice: Size = 10) -> Evening {
  var evening = evening_on(shore, voice)
  aim_at(edit evening, 270)
  evening.press(:shout)
  evening
}

// This one murmured at the very start and turned to Clover, and at 0.4 seconds has asked to shout.
fn Player.murmured_with_shout_waiting() -> Player {
  var player = Player.new()
  player.press("sddd", 10)
  player.press(" ")
  player
}

// Plays on until all is still, and returns where each goat finishes.
fn Player.finishes(edit self) -> List<(Int, Int)> {
  @skip_to(@app.game.now + 250)
  [@goat_tile(0), @goat_tile(1), @goat_tile(2)]
}

const astrid_and_clover_led: List<(Int, Int)> = [(18, 11), (11, 8), (26, 9)]

// When a press is ignored, waits or goes

test "a call needs a breath, and enough voice" {
  var evening = evening_on(wall, voice: 5)
  aim_at(edit evening, 270)
  evening.call(:shout)
  wait(edit evening, 14)
  evening.call(:murmur)
  wait(edit evening, 1)
  evening.call(:shout)
  expect evening.calls == [:shout]
  evening.call(:murmur)
  expect evening.voice == 1 and evening.aim == 270
}

test "a press is ignored for 0.2 seconds after a call, waits until 0.6, and then goes at once" {
  ticks = each(0..=17)
  var evening = just_shouted()
  wait(edit evening, ticks)
  evening.press(:murmur)
  while evening.now < 40 {
    is_sent = ticks >= 5 and evening.now >= 15
    expect evening.voice == if is_sent { 6 } else { 7 }
    expect (evening.waiting?.call == :murmur) == (ticks >= 5 and not is_sent)
    evening.tick()
  }
}

// The presses and the calls are in ticks, and begin with a shout at the very start.
test "a press is ignored, waits or goes at once, by how long ago the last call went" {
  (presses, calls): (List<Int>, List<Int>) = each(
    ([0, 4], [0]),
    ([0, 5], [0, 15]),
    ([0, 15], [0, 15]),
    ([0, 5, 15], [0, 15]),
    ([0, 5, 19], [0, 15]),
    ([0, 5, 20], [0, 15, 30]),
  )
  var player = Player.new()
  for tick in 0..50 {
    if presses.has(tick) { player.press(" ") }
    expect player.app.game.voice == 30 - 3 * calls.count(at => at <= tick)
    player.wait(1)
  }
}

test "a shout that's a moment early waits, says so, and is paid for when it goes" {
  var player = Player.murmured_with_shout_waiting()
  for _ in 10..15 {
    expect player.message() == "Drawing breath to shout" and player.app.game.voice == 29
    player.wait(1)
  }

  expect player.message() == levels.all[0].hint and player.app.game.voice == 26
  expect player.finishes() == astrid_and_clover_led and player.app.game.herd.home == [0]
}

test "all isn't still while a call waits" {
  var evening = just_shouted()
  wait(edit evening, 12)
  expect evening.is_still()
  evening.press(:shout)
  expect not evening.is_still()
}

// Where a waiting call goes from

test "a waiting call goes just as if its key were pressed when it's due" {
  (call, row_at) = (each(Call.all), each(5..15))
  var early = just_shouted(), on_time = just_shouted()
  for tick in 0..15 {
    if tick == 5 { early.press(call) }
    if tick == row_at {
      early.row(:east)
      early.turn(:right)
      on_time.row(:east)
      on_time.turn(:right)
    }

    early.tick()
    on_time.tick()
  }

  on_time.press(call)
  expect early == on_time and early.calls == [:shout, call]
}

test "a waiting call goes along the aim that the player has by then" {
  (keys, bruse, clover) = each(("ddd", (11, 8), (26, 9)), ("", (11, 3), (29, 6)))
  var player = Player.new()
  player.press("s", 10)
  player.press(" ", 2)
  player.press(keys)
  expect player.finishes() == [(18, 11), bruse, clover]
}

test "a waiting call goes from where the boat is by then" {
  var player = Player.murmured_with_shout_waiting()
  player.wait(1)
  player.press(right)
  expect player.finishes() == [(23, 5), (11, 8), (26, 9)]
  expect player.app.game.boat == Tile { x: 19, y: 16 }
  expect player.app.game.herd.goats[0].trail.last_where(step => not step.lure.is_echo)?.to
    == Tile { x: 18, y: 10 }
}

// What replaces, keeps or drops a waiting call

test "a later press takes a waiting call's place, if there's voice for it" {
  (voice, sent) = each((6, Call.shout), (5, Call.murmur))
  var evening = just_shouted(Size(voice))
  wait(edit evening, 5)
  evening.press(:murmur)
  evening.press(:shout)
  wait(edit evening, 60)
  expect evening.calls == [:shout, sent]
}

test "a murmur takes a waiting shout's place" {
  var player = Player.new()
  player.press("sddd", 5)
  player.press(" ", 5)
  player.press("s")
  expect player.message() == "Drawing breath to murmur"
  expect player.finishes()[2] == (24, 11) and player.app.game.voice == 28
}

test "a shout that there's too little voice for leaves a murmur waiting" {
  var player = Player.hoarse()
  player.press("s", 5)
  player.press("s", 5)
  player.press(" ", 4)
  expect player.message() == "Drawing breath to murmur" and player.app.game.voice == 2
  player.wait(1)
  expect player.app.game.now == 150 and player.app.game.voice == 1
}

test "a call keeps waiting through a pause, and while the terminal is too small" {
  is_paused = each(true, false)
  var player = Player.after_shout_and(" ")
  if is_paused { player.press("p") } else { player.session.resize((79, 24)) }
  player.wait(50)
  expect player.app.game.voice == 27
  if is_paused { player.press("p") } else { player.session.resize((80, 24)) }
  player.wait(2)
  expect player.message() == "Drawing breath to shout" and player.app.game.voice == 27
  player.wait(1)
  expect player.app.game.voice == 24
}

test "an evening that's started again, or afresh, has no call waiting" {
  var player = Player.after_shout_and(" ")
  player.press(each("pr", "pm\r"))
  expect player.message() == levels.all[0].hint
  player.wait(30)
  expect player.app.game.voice == 30 and player.app.game.calls.is_empty()
}

// The first shout brings the goat home at tick 30, and the third is due 15 ticks after the second.
test "a waiting call is dropped if the last goat comes home before it's due, or just as it is" {
  second_at = each(15, 16)
  var evening = evening_on(shore)
  evening.press(:shout)
  wait(edit evening, second_at)
  evening.press(:shout)
  wait(edit evening, 5)
  evening.press(:shout)
  expect evening.waiting?.call == :shout
  wait(edit evening, 20)
  evening.press(:shout)
  expect evening.ending() == :all_home and evening.now == 30 and evening.waiting is none
  expect evening.calls.size == 2 and evening.voice == 4
}

test "a call that's due just as night falls isn't sent, but one that's due a tick sooner is" {
  (first_at, line) = each(
    (3735, "Voice left: 27 of 30, after 1 call "),
    (3734, "Voice left: 24 of 30, after 2 calls"),
  )
  var player = Player.new()
  player.skip_to(first_at)
  player.press(" ", 3745 - first_at)
  player.press(" ", 10)
  expect player.screen().contains("Night has fallen") and player.screen().contains(line)

  // There's no line of keys below the hint now.
  expect player.last_lines(1) == [levels.all[0].hint]
}

// A waiting call and a look

test "a call keeps waiting through a look, which shows where it would lead along the look's aim" {
  var player = Player.murmured_with_shout_waiting()
  player.press("l", 30)
  expect player.goats_and_message()
    == ["Astrid → pen Bruse stays Clover 7 steps", "Drawing breath to shout — Shout — too soon"]
  player.press("aaan")
  expect player.goats_and_message()
    == ["Astrid → pen Bruse 5 steps Clover stays", "Drawing breath to shout — No other call"]
  player.press("s" + each("\r", escape), 4)
  expect player.message() == "Drawing breath to shout" and player.app.game.voice == 29
  expect player.finishes() == [(18, 11), (11, 3), (29, 6)] and player.app.game.voice == 26
}

test "after Enter, rowing and aiming can't change the waiting call that a look showed" {
  var player = Player.murmured_with_shout_waiting()
  player.press("l\raaa{right}")
  expect player.finishes() == astrid_and_clover_led
  expect player.app.game.boat.x == 19 and player.app.game.aim == 0
}

test "after Escape, or a new press, a waiting call follows the boat as if there had been no look" {
  var player = Player.murmured_with_shout_waiting()
  player.press(each("l{escape}", "l\rl{escape}", "l\r "))
  player.press(right)
  expect player.finishes() == [(23, 5), (11, 8), (26, 9)]
}

test "a look's line begins with the call that's waiting, which goes after Enter" {
  (second_call, opening, no_call, voice) = each(
    (
      " ",
      "Drawing breath to shout — Shout — too soon",
      "Drawing breath to shout — No other call",
      24,
    ),
    (
      "s",
      "Drawing breath to murmur — Shout — too soon",
      "Drawing breath to murmur — No other call",
      26,
    ),
    ("", "Shout — too soon", "No call", 27),
  )
  var player = Player.after_shout_and(second_call)
  player.press("l")
  expect player.message() == opening
  player.press("n")
  expect player.message() == no_call
  player.press("\r", 2)
  expect player.app.game.voice == 27
  player.wait(1)
  expect player.app.game.voice == voice
}

test "a look's longest line, with a waiting call, a refusal and an ending, isn't cut off" {
  var player = Player.new()
  play_instead(edit player.app, Level { ..levels.all[0], voice: 2 })
  player.press("s", 10)
  player.press("sl")
  expect player.message()
    == "Drawing breath to murmur — Shout — not enough voice — Your voice is gone"
}

test "after any three keys, the screen says which call is waiting, and never that none would go" {
  keys = ["s", "l", "n", "p", "q", "\r", escape]
  var player = Player.after_shout_and(each(" ", ""))
  for key in [each(keys), each(keys), each(keys)] {
    player.press(key)
    screen = player.screen()
    if player.app.game.waiting is some(waiting) {
      expect screen.contains("Drawing breath to {waiting.call.name}")
      expect not screen.contains("No call")
    } else {
      expect not screen.contains("Drawing breath") and not screen.contains("No other call")
    }
  }
}
