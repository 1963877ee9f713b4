import ./evening { Level }
import ./grid { Compass }
import ./helpers { aim_at, aimed, evening_on, wait, wait_until }
import ./levels { answering_wall, home_water }

// Each goat's steps, with an e after those that an echo leads.
fn routes(forecast: Forecast) -> List<Text> {
  forecast.walks.map(walk => {
    walk.steps
      .map(step => "{step.to.x},{step.to.y}{if step.lure.is_echo { "e" } else { "" }}")
      .join(" ")
  })
}

const astrid_home = "18,7 18,8 18,9 18,10 18,11"
const clover_down = "28,7 27,8 26,9 25,10 24,11"
const clover_down_and_back = "28,7 27,8 26,9 25,10 24,11 25,10e 26,9e"

test "a shout's echo leads off a goat that a murmur leaves alone" {
  game = aimed(home_water, 0)
  expect routes(Forecast(game, :shout)) == [astrid_home, "11,7e 11,6e 11,5e 11,4e 11,3e", ""]
  expect routes(Forecast(game, :murmur)) == [astrid_home, "", ""]
}

test "a goat comes toward a shout, and then goes back along its echo" {
  game = aimed(home_water, 45)
  expect routes(Forecast(game, :shout)) == ["", "", clover_down_and_back]
  expect routes(Forecast(game, :murmur)) == ["", "", clover_down]
  expect routes(Forecast(game, none)) == ["", "", ""]
}

test "echoes alone lead goats up to the wall" {
  expect routes(Forecast(aimed(answering_wall, 15), :shout))
    == ["19,10e 19,9e 19,8e 19,7e 19,6e", "", "24,9e 23,8e 22,7e 21,6e 20,5e"]
}

test "a call that's in the air counts, and one that's too soon doesn't" {
  var game = aimed(home_water, 45)
  game.call(:shout)
  wait_until(edit game, 10)
  expect routes(Forecast(game, :shout)) == ["", "", clover_down_and_back]
}

test "what a goat remembers counts, and the steps that it has taken don't" {
  var game = aimed(home_water, 45)
  game.call(:shout)
  wait_until(edit game, 60)
  expect routes(Forecast(game, :shout))[2] == "25,10 24,11 23,12 22,13 23,12e 24,11e 25,10e"
  expect routes(Forecast(game, none))[2] == "25,10 24,11 25,10e 26,9e"
}

test "it stops at nightfall, and doesn't look past the time when all is still" {
  var game = aimed(home_water, 45)
  wait_until(edit game, 142 * 25)
  game.look()
  expect routes(Forecast(game, :shout)) == ["", "", "28,7 27,8 26,9"]
  expect Forecast(game, :shout).ending == :dark and Forecast(game, none).ending is none
}

// Calls due south, as fast as they can be sent, and then aims at Clover at 12 seconds.
fn after_calls(calls: [Call]) -> Evening {
  var game = aimed(home_water, 180)
  for i, call in calls {
    wait_until(edit game, 15 * i)
    game.call(call)
  }

  wait_until(edit game, 300)
  aim_at(edit game, 45)
  game
}

test "it foresees that the last of the voice would end the evening" {
  game = after_calls([Call.shout; 9])
  (shout, murmur) = (Forecast(game, :shout), Forecast(game, :murmur))
  expect routes(shout) == ["", "", clover_down_and_back] and shout.ending == :voiceless
  expect routes(murmur) == ["", "", clover_down] and murmur.ending is none
}

test "a call that there's too little voice for leads nobody" {
  game = after_calls(List.filled(9, Call.shout) + [Call.murmur])
  expect routes(Forecast(game, :shout)) == ["", "", ""] and Forecast(game, :shout).ending is none
  expect routes(Forecast(game, :murmur)) == ["", "", clover_down]
}

test "it foresees a win" {
  game = evening_on("A\n=\n@")
  expect routes(Forecast(game, :murmur)) == ["0,1"] and Forecast(game, :murmur).ending == :all_home
}

// A shout due south has left the map, and another waits, with the aim on Clover.
fn shout_waiting_in_still_air() -> Evening {
  var game = aimed(home_water, 180)
  game.call(:shout)
  wait_until(edit game, 12)
  game.press(:shout)
  aim_at(edit game, 45)
  game
}

test "a waiting call counts, though all else is still, and one that's tried is too soon" {
  game = shout_waiting_in_still_air()
  expect game.rays.is_empty()
  expect routes(Forecast(game, each(none, Call.murmur))) == ["", "", clover_down_and_back]
}

test "it foresees a nightfall that the look's cost brings before a waiting call" {
  var game = aimed(home_water, 180)
  wait_until(edit game, 145 * 25 - 14)
  game.call(:shout)
  wait_until(edit game, 145 * 25 - 2)
  game.press(:shout)
  game.look()
  expect game.waiting is not none and Forecast(game, none).ending == :dark
}

// The oars may be ready before the call is due, just as it is, or after.
test "pinning a waiting call changes nothing if no more keys are pressed" {
  (first_stroke_at, look_at) = (each(8..=12), each(13, 14))
  var game = aimed(home_water, 180)
  game.call(:shout)
  wait_until(edit game, first_stroke_at)
  game.press(:shout)
  game.row(:east)
  wait_until(edit game, look_at)
  game.row(:north)
  var pinned = after_call(game, none)
  wait_until(edit game, 15)
  wait_until(edit pinned, 15)
  expect pinned == game and game.calls.size == 2
}

test "a pinned call follows the aim again once it's replaced, or there's another look" {
  var game = shout_waiting_in_still_air()
  var pinned = after_call(game, none)
  if each(true, false) {
    game.look()
    pinned.look()
  } else {
    pinned.press(:shout)
  }

  expect pinned == game
}

// At tick 90, Clover follows the first shout's echo into the second shout.
test "a step is led by what the goat had heard before it, and not by what it steps into" {
  var game = aimed(home_water, 15)
  game.call(:shout)
  wait_until(edit game, 59)
  steps = Forecast(game, :shout).walks[2].steps
  game.call(:shout)
  wait_until(edit game, 90)
  clover = game.herd.goats[2]
  expect clover.lure()?.is_echo == false
  expect steps.first_where(step => step.to == clover.tile)?.lure.is_echo == true
}

// Plays on for this many ticks, and returns the steps that the goats were seen to take. It rows and
// aims all the while, and reads no trail.
fn watch(edit game: Evening, ticks: Int) -> List<List<Step>> {
  var seen = List.filled(game.herd.goats.size, List<Step>())
  for tick in 0..ticks {
    var goats = copy game.herd.goats
    game.row(Compass.all[tick / 20 % 4 * 2])
    game.turn(:left)
    game.tick()
    for i, goat in game.herd.goats {
      if goat.tile == goats[i].tile { continue }
      goats[i].listen(game.rays, game.now)
      seen[i].push(Step { to: goat.tile, lure: goats[i].lure() else panic("it walked unled") })
    }
  }

  seen
}

// An aim, a call along it if there is one, and the ticks that pass after that.
data EarlierCall { aim: u8, call: Call?, ticks: u8 }

// The voice and the light are short, so that either may run out. Nothing is left in the air or in
// a goat's mind after eight seconds.
test "whatever came before, the goats take the steps that were shown, and a shown ending comes" (
  level: u8,
  voice: u8,
  seconds: u8,
  earlier_calls: [EarlierCall; 2],
  aim: u8,
  call: Call?,
) {
  var game = Evening.new(Level {
    ..levels.all[level % levels.all.size],
    voice: 4 + voice % 8,
    daylight_seconds: 10 + seconds % 12,
  })

  for earlier in earlier_calls {
    aim_at(edit game, inland(earlier.aim))
    if earlier.call is some(sent) { game.call(sent) }
    wait(edit game, earlier.ticks % 60)
  }

  game.look()
  aim_at(edit game, inland(aim))
  shown = Forecast(game, call)
  if call is some(sent) { game.call(sent) }
  expect shown.walks.map(walk => walk.steps) == watch(edit game, 200)
  expect shown.walks.map(walk => walk.finish) == game.herd.goats.map(goat => goat.tile)
  if shown.ending is not none { expect game.ending() == shown.ending }
}

test "a look at a waiting call comes true, however the player rows and aims before it goes" (
  level: u8,
  calls: [Call; 2],
  aims: [u8; 2],
  ticks: u8,
  stroke: Compass?,
  shown_call: Call?,
) {
  var game = aimed(levels.all[level % levels.all.size], inland(aims[0]))
  game.press(calls[0])
  wait_until(edit game, 5 + ticks % 10)
  game.press(calls[1])
  if stroke is some(way) { game.row(way) }
  game.look()
  aim_at(edit game, inland(aims[1]))
  shown = Forecast(game, shown_call)
  game = after_call(game, shown_call)
  expect shown.walks.map(walk => walk.steps) == watch(edit game, 215)
  expect game.calls == [calls[0], calls[1]] and game.is_still()
}

// An aim from due west to due east by way of north, where most of the goats are.
fn inland(choice: u8) -> Int { (15 * ((Int(choice) + 6) % 13 - 6)).floor_mod(360) }
