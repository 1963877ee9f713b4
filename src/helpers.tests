// Helpers for tests that play an Evening directly. player.tests has those that use the screen.
import ./evening { Evening, Level }

// A call due north brings the goat home at tick 30.
pub const shore = """
  ...A...
  .......
  ...=...
  ~~~~~~~
  ~~~@~~#
  """

// The pen is on the far side of the goat, and the wall behind it.
pub const wall = """
  #########
  ..===....
  .........
  ...A.....
  .........
  ~~~~~~~~~
  @~~~~~~~~
  """

pub fn evening_on(map: Str, voice: Size = 10, daylight_seconds: Size = 60) -> Evening {
  Evening.new(Level { title: "", hint: "", voice, daylight_seconds, map })
}

// Returns the level at its very start, with the aim already turned.
pub fn aimed(level: Level, degrees: Int) -> Evening {
  var game = Evening.new(level)
  aim_at(edit game, degrees)
  game
}

// The degrees are clockwise from north, and a multiple of 15.
pub fn aim_at(edit game: Evening, degrees: Int) {
  while game.aim != degrees.floor_mod(360) { game.turn(:right) }
}

pub fn wait(edit game: Evening, ticks: Int) {
  for _ in 0..ticks { game.tick() }
}

pub fn wait_until(edit game: Evening, tick: Int) { wait(edit game, tick - game.now) }

pub fn wait_for_ending(edit game: Evening) {
  while game.ending() is none { game.tick() }
}
