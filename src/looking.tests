// What a look costs, what its keys do and what it says. forecast.tests has what it foresees, and
// scene.tests its trails.
import ./app { App, Look, play_instead }
import ./evening { Call, Level }
import ./grid { Tile }
import ./helpers { evening_on, shore, wait, wait_for_ending }
import ./levels
import ./player { Player, escape, left, up }

// When a look can be taken, and what it costs

test "a look needs more than five seconds of light" {
  (ticks, looks, light) = each((374, 1, 1), (375, 0, 125), (500, 0, 0))
  var evening = evening_on(shore, daylight_seconds: 20)
  wait(edit evening, ticks)
  evening.look()
  expect evening.looks == looks and evening.light() == light
}

test "there's no looking once the goats are home" {
  var evening = evening_on(shore)
  evening.call(:shout)
  wait(edit evening, 30)
  evening.look()
  expect evening.ending() == :all_home and evening.looks == 0
}

test "l does nothing in the menu, the pause or the tally" {
  keys = each("", "\rp", "\r")
  var player = Player.at_menu()
  player.press(keys)
  if keys == "\r" { player.skip_to_tally() }
  before = player.app
  player.press("l")
  expect player.app == before
}

test "each look brings the dark five seconds sooner" {
  looks = each(0..=3)
  var evening = evening_on(shore, daylight_seconds: 20)
  for _ in 0..looks { evening.look() }
  wait_for_ending(edit evening)
  expect evening.ending() == :dark and evening.now == 500 - 125 * looks and evening.looks == looks
}

test "a look costs five seconds at once, and nothing that's tried in it costs more" {
  var player = Player.new()
  player.press(" ", 20)
  var paid = copy player.app.game
  paid.look()
  player.press("l")
  expect player.screen().contains(" 27  Light ■■■■■■■■■■■■ 2:25")
  player.press("s nlprm{up}{left}ddaa", 30)
  expect player.app.game == paid and player.app.stage == :looking(Look { call: none })
}

test "the gauge and the clock show the light that looks have cost" {
  var player = Player.new()
  for _ in 0..15 { player.press("l{escape}") }
  expect player.screen().contains("Light ■■■■■■······ 1:15")
}

test "a late look brings the night sooner, and the next evening has its full light" {
  var player = Player.new()
  player.skip_to(142 * 25)
  player.press("lddd")
  expect player.screen().contains(" 0:03")
  player.press("\rl")
  expect player.app.stage == :playing
  player.skip_to_tally()
  expect player.app.game.now == 145 * 25 and player.goat_tile(2) == (26, 9)
  expect player.screen().contains("Night has fallen") and player.screen().contains("Looks: 1")

  player.press("r")
  expect player.screen().contains(" 2:30")
  player.skip_to(145 * 25)
  player.press("l")
  expect player.app.stage == :playing
  player.skip_to_tally()
  expect player.screen().contains("Looks: 0")
}

// The keys in a look

test "each look opens showing a shout" {
  var player = Player.new()
  player.press("ln\rl")
  expect player.app.stage == :looking(Look { call: :shout }) and player.app.game.looks == 2
}

test "Enter sends what's shown, at the moment that time stopped, and play goes on" {
  (keys, calls): (Str, List<Call>) =
    each(("", [:shout]), ("s", [:murmur]), ("n", []), ("sn ", [:shout]))
  var player = Player.new()
  player.wait(7)
  player.press("l{keys}", 10)
  player.press("\r")
  expect player.app.game.calls == calls and player.app.game.now == 7
  player.wait(3)
  expect player.app.game.now == 10
}

test "a murmur that's chosen in a look brings Astrid home, and spares Bruse" {
  var player = Player.new()
  player.press("ls\r", 200)
  expect player.app.game.voice == 29 and player.app.game.herd.home == [0]
  expect player.goat_tile(1) == (11, 8)
}

test "a call that's too soon isn't sent by Enter, then or later" {
  var player = Player.new()
  player.press("ddd ", 10)
  player.press("l", 20)
  player.press("\r", 200)
  expect player.app.game.voice == 27 and player.goat_tile(2) == (26, 9)
}

test "Escape goes on without a call, and the aim stays turned" {
  var player = Player.new()
  player.press("lddd snl{up}p{escape}")
  expect player.app.stage == :playing and player.screen().contains(" 30  Light ■■■■■■■■■■■■ 2:25")
  player.skip_to_tally()
  game = player.app.game
  expect game.boat == Tile { x: 18, y: 16 } and game.aim == 45
  expect game.herd == App.new().game.herd
}

test "a stroke that was asked for before a look is taken after it" {
  var player = Player.new()
  player.press("{left}l", 5)
  expect player.app.game.boat.x == 18
  player.press(escape, 5)
  expect player.app.game.boat.x == 17
}

test "a look stays open while the terminal is too small, and q and y quit it" {
  var player = Player.new()
  player.press("ls")
  before = player.app
  player.session.resize((79, 24))
  player.wait(10)
  player.press("l\r", 10)
  player.session.resize((80, 24))
  player.wait(10)
  expect player.app == before and not player.session.has_quit()
  player.press("qy")
  expect player.session.has_quit()
}

// What a look shows

test "a look says what each goat would do, and follows each key at once" {
  var player = Player.new()
  for (keys, goats, call) in [
    ("l", "Astrid → pen Bruse 5 steps Clover stays", "Shout"),
    ("s", "Astrid → pen Bruse stays Clover stays", "Murmur"),
    ("ddd", "Astrid stays Bruse stays Clover 5 steps", "Murmur"),
    (" ", "Astrid stays Bruse stays Clover 7 steps", "Shout"),
    ("n", "Astrid stays Bruse stays Clover stays", "No call"),
  ] {
    player.press(keys)
    expect player.goats_and_message() == [goats, call]
  }

  player.press(escape)
  expect player.goats_and_message()
    == ["Astrid grazes Bruse grazes Clover grazes", levels.all[0].hint]
}

test "the goats do what a look at the Answering Wall says" {
  var player = Player.new(1)
  player.press("ld")
  expect player.screen().contains(" 2:55")
  expect player.goats_and_message() == ["Astrid 5 steps Bruse stays Clover → pen", "Shout"]
  player.press("\r", 200)
  expect [0, 1, 2].map(goat => player.goat_tile(goat)) == [(19, 6), (13, 9), (20, 5)]
  player.press("ln")
  expect player.goats_and_message() == ["Astrid stays Bruse stays Clover home", "No call"]
}

test "a look counts the steps that are left of an earlier call" {
  (tick, keys, clover, line) = each(
    (10, "l", "7 steps", "Shout — too soon"),
    (10, "ln", "7 steps", "No call"),
    (60, "l", "7 steps", "Shout"),
    (60, "ln", "4 steps", "No call"),
    (105, "ln", "1 step", "No call"),
  )
  var player = Player.new()
  player.press("ddd ", tick)
  player.press(keys)
  expect player.goats_and_message() == ["Astrid stays Bruse stays Clover {clover}", line]
}

test "a look says when night would fall" {
  var player = Player.new()
  player.skip_to(142 * 25)
  player.press("lddd")
  expect player.goats_and_message()
    == ["Astrid stays Bruse stays Clover 3 steps", "Shout — Night has fallen"]
}

test "a look says when the voice would be gone" {
  var player = Player.hoarse()
  player.skip_to(300)
  player.press("a".repeat(9) + "l")
  expect player.goats_and_message()
    == ["Astrid stays Bruse stays Clover 7 steps", "Shout — Your voice is gone"]
  player.press("s")
  expect player.goats_and_message() == ["Astrid stays Bruse stays Clover 5 steps", "Murmur"]
}

test "a look says when there isn't enough voice, even if it's too soon as well" {
  var player = Player.hoarse()
  player.press("sl")
  expect player.message() == "Shout — not enough voice"
  player.press("s")
  expect player.message() == "Murmur — too soon"

  player.press(escape)
  player.skip_to(300)
  player.press("a".repeat(9) + "l")
  expect player.goats_and_message()
    == ["Astrid stays Bruse stays Clover stays", "Shout — not enough voice"]
  player.press("s")
  expect player.goats_and_message() == ["Astrid stays Bruse stays Clover 5 steps", "Murmur"]
  player.press(" \r", 30)
  expect player.app.game.voice == 2
}

test "a look gives both a refusal and an ending, with nothing cut off" {
  var player = Player.new(4)
  play_instead(edit player.app, Level { ..levels.all[4], voice: 3 })
  player.press(" l")
  expect player.message() == "Shout — not enough voice — Your voice is gone"
  expect player.goats_and_message()[0].contains("Eira") and not player.screen().contains("…")
}

test "the map has trails only during a look" {
  var player = Player.new()
  for (keys, has_trail) in [("", false), ("l", true), ("n", false), ("s", true), ("\r", false)] {
    player.press(keys)
    expect player.screen().lines()[12].contains("┼a") == has_trail
  }
}
