import ./evening { Call, Evening }
import ./faces { Vector }
import ./fjord { Fjord }
import ./goat { Arrival, Goat, Name }
import ./grid { Compass, Tile }
import ./helpers { aim_at, aimed, wait, wait_for_ending, wait_until }
import ./sound

// Row to this column and row, aim this way, and call.
pub type PlannedCall = (Int, Int, Int, Call)

const solutions: List<List<PlannedCall>> = [
  [(31, 19, 315, :shout), (16, 17, 45, :shout), (22, 17, 15, :murmur)],
  [(15, 14, 15, :shout), (31, 16, 330, :shout)],
  [
    (37, 14, 300, :shout),
    (38, 13, 345, :shout),
    (32, 13, 315, :shout),
    (33, 15, 300, :murmur),
    (15, 14, 75, :shout),
  ],
  [
    (21, 9, 90, :shout),
    (20, 9, 90, :shout),
    (22, 10, 75, :shout),
    (28, 9, 120, :shout),
    (28, 10, 75, :shout),
    (20, 10, 105, :shout),
  ],
  [
    (27, 18, 15, :shout),
    (29, 17, 15, :shout),
    (3, 16, 75, :shout),
    (21, 16, 60, :shout),
    (20, 15, 45, :murmur),
    (9, 19, 60, :murmur),
    (8, 15, 225, :shout),
    (31, 14, 0, :shout),
    (32, 16, 0, :shout),
    (32, 16, 30, :shout),
    (34, 16, 15, :shout),
    (28, 16, 15, :shout),
    (20, 14, 60, :shout),
  ],
]

// Plays at a person's pace, with three seconds to think.
pub fn row_and_call(edit game: Evening, planned: PlannedCall) {
  (x, y, aim, call) = planned
  while game.boat != Tile { x, y } and game.ending() is none {
    (dx, dy) = (x - game.boat.x, y - game.boat.y)
    game.row(if dx != 0 { Compass.nearest(dx, 0) } else { Compass.nearest(0, dy) })
    wait(edit game, 3)
  }

  aim_at(edit game, aim)
  wait(edit game, 75)
  game.call(call)
}

test "every evening can be won with half of its voice and daylight" {
  index = each(0..all.size)
  var game = Evening.new(all[index])
  for planned in solutions[index] {
    row_and_call(edit game, planned)
    while game.ending() is none and not game.is_still() { game.tick() }
  }

  expect game.ending() == :all_home
  expect 2 * game.voice >= game.full_voice and 2 * game.now <= game.dark_at
}

test "every map is the size of the screen, and no goat on it is left out" {
  level = all[each(0..all.size)]
  herd = Evening.new(level).herd
  expect herd.fjord.rows.size == map_height and herd.fjord.rows.all(row => row.size == map_width)
  expect herd.goats.size == level.map.bytes.count(mark => mark.is_letter())
}

test "no goat moves in an evening without a call" {
  var game = Evening.new(all[each(0..all.size)])
  goats = game.herd.goats
  wait_for_ending(edit game)
  expect game.ending() == :dark and game.herd.goats == goats
}

// Shouts at these ticks, from where the boat starts, and stops at the tick `until`.
fn shouts(level: Level, aim: Int, ticks: [Int], until: Int = 300) -> Evening {
  var game = aimed(level, aim)
  for tick in 0..until {
    if ticks.has(tick) { game.call(:shout) }
    game.tick()
  }

  game
}

fn Evening.goat(self, name: Name) -> Goat {
  @herd.goats.first_where(goat => goat.name == name) else panic("that goat isn't in this evening")
}

fn Evening.ends_on(self, name: Name, x: Int, y: Int) -> Bool {
  @rays.is_empty() and not @herd.is_stirring() and @goat(name).tile == Tile { x, y }
}

test "one shout moves a goat at its next stride" {
  expect shouts(home_water, 45, [0], until: 29).goat(:clover).tile == Tile { x: 29, y: 6 }
  expect shouts(home_water, 45, [0], until: 30).goat(:clover).tile == Tile { x: 28, y: 7 }
  expect shouts(home_water, 45, [0]).ends_on(:clover, 26, 9)
}

test "a second shout keeps a goat coming, even if they meet as it steps" {
  ticks = [0, each(37, 38, 39)]
  expect shouts(home_water, 45, ticks, until: 110).goat(:clover).lure()?.is_echo == false

  game = shouts(home_water, 45, ticks)
  expect game.ends_on(:clover, 25, 10) and game.voice == 24
}

test "a goat hears a shout that it steps straight into" {
  astrid = shouts(home_water, 0, [0, 28], until: 45).goat(:astrid)
  expect astrid.tile == Tile { x: 18, y: 8 }
  expect astrid.lure() == Arrival { from: :south, strength: 103, is_echo: false, tick: 45 }
  expect shouts(home_water, 0, [0, 28], until: 89).herd.home.is_empty()
  expect shouts(home_water, 0, [0, 28], until: each(90, 300)).herd.home == [0]
}

test "a goat hears a murmur that it steps into" {
  var game = shouts(home_water, 0, [0], until: 28)
  game.call(:murmur)
  wait_until(edit game, 45)
  murmur = Arrival { from: :south, strength: 33, is_echo: false, tick: 45 }
  expect game.goat(:astrid).memory.has(murmur)
}

test "a goat hears a shout that it steps into diagonally" {
  expect shouts(home_water, 315, [0, 46]).ends_on(:bruse, 12, 9)
}

test "a shout that a goat steps into drowns its own echo" {
  expect shouts(answering_wall, 15, [0, 30], until: 110).goat(:astrid).lure()?.is_echo == false

  game = shouts(answering_wall, 15, [0, 30])
  expect game.ends_on(:astrid, 17, 10)
  expect game.herd.home.map(index => game.herd.goats[index].name) == [:clover]
}

// At tick 135 the echo lies across her way, with no ray on the tile she leaves or the one she
// takes.
test "a goat hears an echo that it meets at the corner between two tiles" {
  expect shouts(hidden_pasture, 285, [0, 85], until: 134).goat(:astrid).tile == Tile { x: 8, y: 7 }

  astrid = shouts(hidden_pasture, 285, [0, 85], until: 135).goat(:astrid)
  expect astrid.tile == Tile { x: 7, y: 8 }
  expect astrid.memory.has(Arrival { from: :west, strength: 49, is_echo: true, tick: 135 })
  expect shouts(hidden_pasture, 285, [0, 85]).ends_on(:astrid, 3, 8)
}

// The face that it meets there belongs to the tile to the north, which it neither leaves nor
// enters.
test "a ray that ends a tick on the corner of a rock is reflected, and doesn't go in" {
  ray = sound.arc(Tile { x: 17, y: 17 }, 15, Call.shout.strength)[81]
  course = ray.course(Fjord.new(answering_wall.map))
  expect course[64].position == Vector { x: 32 * 1024, y: 19 * 1024 }
  expect course[64].reflections == 1 and course[65].reflections == 2
}

test "a goat hears an echo that comes out of a corner" {
  (x, y, name, from, strength) =
    each((4, 9, Name.bruse, Compass.west, 46), (1, 6, Name.astrid, Compass.northwest, 53))
  var game = Evening.new(two_shores)
  row_and_call(edit game, (x, y, 15, :shout))
  wait(edit game, 80)
  lure = game.goat(name).lure()
  expect lure?.from == from and lure?.strength == strength
}

// It meets the flat rock a hundredth of a tile from the islet's slanted face.
test "a ray that's reflected at the foot of a slant doesn't get past the slant" {
  ray = sound.arc(Tile { x: 37, y: 17 }, 240, Call.shout.strength)[42]
  course = ray.course(Fjord.new(answering_wall.map))
  expect course[8].velocity == Vector { x: -264, y: -439 } and course[8].reflections == 2
}

test "a goat beside the boat faces the first ray that it hears, which is the leftmost" {
  (aim, way) = each((345, Compass.southeast), (15, Compass.south))
  level = Level { ..home_water, map: "...\n.A.\n~@~" }
  expect shouts(level, aim, [0], until: 10).goat(:astrid).lure()?.from == way
}
