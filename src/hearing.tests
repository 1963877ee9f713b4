// Which calls reach a goat, and where they lead it, over a whole evening. goat.tests has one goat's
// rules, and sound.tests one ray's.
import ./evening { Call, Evening, Level }
import ./faces { Vector, center_of }
import ./goat { Arrival, Goat, Name }
import ./grid { Compass, Tile }
import ./helpers { aim_at, aimed, evening_on, shore, wait, wait_for_ending, wait_until, wall }
import ./levels { answering_wall, hidden_pasture, home_water, row_and_call, two_shores }

// Shouts at these ticks, from where the boat starts, and stops at the tick `until`.
fn shouts(level: Level, aim: Int, ticks: [Int], until: Int = 300) -> Evening {
  var game = aimed(level, aim)
  for tick in 0..until {
    if ticks.has(tick) { game.call(:shout) }
    game.tick()
  }

  game
}

fn Evening.goat(self, name: Name) -> Goat {
  @herd.goats.first_where(goat => goat.name == name) else panic("that goat isn't in this evening")
}

fn Evening.ends_on(self, name: Name, x: Int, y: Int) -> Bool {
  @rays.is_empty() and not @herd.is_stirring() and @goat(name).tile == Tile { x, y }
}

// When a call arrives, and how far it carries

test "no goat moves in an evening without a call" {
  var game = Evening.new(levels.all[each(0..levels.all.size)])
  goats = game.herd.goats
  wait_for_ending(edit game)
  expect game.ending() == :dark and game.herd.goats == goats
}

test "a goat hears nothing until the call has traveled to it" {
  var evening = evening_on(shore)
  evening.call(:shout)
  wait(edit evening, 7)
  expect evening.herd.goats[0].lure() is none
  wait(edit evening, 1)
  expect evening.herd.goats[0].lure()?.from == :south
}

test "one shout moves a goat at its next stride" {
  expect shouts(home_water, 45, [0], until: 29).goat(:clover).tile == Tile { x: 29, y: 6 }
  expect shouts(home_water, 45, [0], until: 30).goat(:clover).tile == Tile { x: 28, y: 7 }
  expect shouts(home_water, 45, [0]).ends_on(:clover, 26, 9)
}

test "a goat beside the boat faces the first ray that it hears, which is the leftmost" {
  (aim, way) = each((345, Compass.southeast), (15, Compass.south))
  level = Level { ..home_water, map: "...\n.A.\n~@~" }
  expect shouts(level, aim, [0], until: 10).goat(:astrid).lure()?.from == way
}

// The boat is in the middle of open water, and a goat is this many tiles from it.
fn open_sea(way: Compass, distance: Int) -> Evening {
  var map = ""
  for y in -62..=62 {
    for x in -62..=62 {
      is_goat = x == way.dx * distance and y == way.dy * distance
      map.push(if is_goat { 'A' } else if x == 0 and y == 0 { '@' } else { '~' })
    }

    map.push('\n')
  }

  evening_on(map)
}

fn tiles_between(a: Vector, b: Vector) -> F64 { F64(a.x - b.x).hypot(F64(a.y - b.y)) / 1024.0 }

test "in the open, every ray of a shout dies away at 60 tiles, and of a murmur at 25" {
  (call, tiles) = each((Call.shout, 60), (Call.murmur, 25))
  var evening = open_sea(:north, 62)
  aim_at(edit evening, 15 * each(0..24))
  evening.call(call)
  sent = evening.rays.size

  // Sound travels half a tile in a tick.
  wait(edit evening, 2 * tiles - 1)
  expect evening.rays.size == sent
  for ray in evening.rays {
    flown = tiles_between(center_of(evening.boat), ray.position)
    expect (flown - (F64(tiles) - 0.5)).abs() < 0.1
  }

  evening.tick()
  expect evening.rays.is_empty()
}

// The last of a call stops on the near edge of the tile at its full range, and an edge belongs to
// the tile to its east or south.
test "a goat hears a call from as far as it carries, and no farther" {
  (call, tiles) = each((Call.shout, 60), (Call.murmur, 25))
  way = each(Compass.north, Compass.east, Compass.south, Compass.west)
  distance = tiles + each(-1..=1)
  var evening = open_sea(way, distance)
  aim_at(edit evening, 45 * Int(way))
  evening.call(call)
  while not evening.rays.is_empty() { evening.tick() }

  is_heard = distance < tiles or (distance == tiles and way is :east | :south)
  expect evening.herd.goats[0].lure()?.from == if is_heard { way.opposite() } else { none }
}

// Rock and echoes

test "a rock keeps a call from a goat" {
  var evening = evening_on("..A..\n..#..\n=~~~~\n~~@~~")
  evening.call(:shout)
  wait(edit evening, 100)
  expect evening.herd.goats[0].tile == Tile { x: 2, y: 0 }
}

// One ray of this shout ends a tick exactly where the rocks to the goat's north and west touch.
test "a goat that's walled in by four rocks hears nothing" {
  sea = "~".repeat(14)
  var evening = evening_on("@{sea}~\n" + "~{sea}~\n".repeat(27) + "{sea}~#~\n{sea}#A#\n{sea}~#~")
  aim_at(edit evening, 165)
  evening.call(:shout)
  wait(edit evening, 70)
  expect evening.herd.goats[0].lure() is none
}

test "an echo leads a goat away from the boat" {
  var evening = evening_on(wall)
  evening.turn(:right)
  evening.call(:shout)
  wait(edit evening, 100)
  expect evening.ending() == :all_home and evening.herd.goats[0].lure()?.is_echo == true
}

test "a call that also hits the goat directly drowns its own echo" {
  var evening = evening_on(wall)
  aim_at(edit evening, 30)
  evening.call(:shout)
  wait(edit evening, 60)
  expect evening.herd.goats[0].tile == Tile { x: 2, y: 4 }
}

test "a goat hears an echo that comes out of a corner" {
  (x, y, name, from, strength) =
    each((4, 9, Name.bruse, Compass.west, 46), (1, 6, Name.astrid, Compass.northwest, 53))
  var game = Evening.new(two_shores)
  row_and_call(edit game, (x, y, 15, :shout))
  wait(edit game, 80)
  lure = game.goat(name).lure()
  expect lure?.from == from and lure?.strength == strength
}

// A call that a goat meets as it steps

test "a second shout keeps a goat coming, even if they meet as it steps" {
  ticks = [0, each(37, 38, 39)]
  expect shouts(home_water, 45, ticks, until: 110).goat(:clover).lure()?.is_echo == false

  game = shouts(home_water, 45, ticks)
  expect game.ends_on(:clover, 25, 10) and game.voice == 24
}

test "a goat hears a shout that it steps straight into" {
  astrid = shouts(home_water, 0, [0, 28], until: 45).goat(:astrid)
  expect astrid.tile == Tile { x: 18, y: 8 }
  expect astrid.lure() == Arrival { from: :south, strength: 103, is_echo: false, tick: 45 }
  expect shouts(home_water, 0, [0, 28], until: 89).herd.home.is_empty()
  expect shouts(home_water, 0, [0, 28], until: each(90, 300)).herd.home == [0]
}

test "a goat hears a murmur that it steps into" {
  var game = shouts(home_water, 0, [0], until: 28)
  game.call(:murmur)
  wait_until(edit game, 45)
  murmur = Arrival { from: :south, strength: 33, is_echo: false, tick: 45 }
  expect game.goat(:astrid).memory.has(murmur)
}

test "a goat hears a shout that it steps into diagonally" {
  expect shouts(home_water, 315, [0, 46]).ends_on(:bruse, 12, 9)
}

test "a shout that a goat steps into drowns its own echo" {
  expect shouts(answering_wall, 15, [0, 30], until: 110).goat(:astrid).lure()?.is_echo == false

  game = shouts(answering_wall, 15, [0, 30])
  expect game.ends_on(:astrid, 17, 10)
  expect game.herd.home.map(index => game.herd.goats[index].name) == [:clover]
}

// At tick 135 the echo lies across her way, with no ray on the tile she leaves or the one she
// takes.
test "a goat hears an echo that it meets at the corner between two tiles" {
  expect shouts(hidden_pasture, 285, [0, 85], until: 134).goat(:astrid).tile == Tile { x: 8, y: 7 }

  astrid = shouts(hidden_pasture, 285, [0, 85], until: 135).goat(:astrid)
  expect astrid.tile == Tile { x: 7, y: 8 }
  expect astrid.memory.has(Arrival { from: :west, strength: 49, is_echo: true, tick: 135 })
  expect shouts(hidden_pasture, 285, [0, 85]).ends_on(:astrid, 3, 8)
}
