import ./evening { Call, Evening }
import ./grid { Compass, Tile }
import ./helpers { aim_at, wait }

// Row to this column and row, aim this way, and call.
pub type PlannedCall = (Int, Int, Int, Call)

const solutions: List<List<PlannedCall>> = [
  [(31, 19, 315, :shout), (16, 17, 45, :shout), (22, 17, 15, :murmur)],
  [(15, 14, 15, :shout), (31, 16, 330, :shout)],
  [
    (37, 14, 300, :shout),
    (38, 13, 345, :shout),
    (32, 13, 315, :shout),
    (33, 15, 300, :murmur),
    (15, 14, 75, :shout),
  ],
  [
    (21, 9, 90, :shout),
    (20, 9, 90, :shout),
    (22, 10, 75, :shout),
    (28, 9, 120, :shout),
    (28, 10, 75, :shout),
    (20, 10, 105, :shout),
  ],
  [
    (27, 18, 15, :shout),
    (29, 17, 15, :shout),
    (3, 16, 75, :shout),
    (21, 16, 60, :shout),
    (20, 15, 45, :murmur),
    (9, 19, 60, :murmur),
    (8, 15, 225, :shout),
    (31, 14, 0, :shout),
    (32, 16, 0, :shout),
    (32, 16, 30, :shout),
    (34, 16, 15, :shout),
    (28, 16, 15, :shout),
    (20, 14, 60, :shout),
  ],
]

// Plays at a person's pace, with three seconds to think.
pub fn row_and_call(edit game: Evening, planned: PlannedCall) {
  (x, y, aim, call) = planned
  while game.boat != Tile { x, y } and game.ending() is none {
    (dx, dy) = (x - game.boat.x, y - game.boat.y)
    game.row(if dx != 0 { Compass.nearest(dx, 0) } else { Compass.nearest(0, dy) })
    wait(edit game, 3)
  }

  aim_at(edit game, aim)
  wait(edit game, 75)
  game.call(call)
}

test "every evening can be won with half of its voice and daylight" {
  index = each(0..all.size)
  var game = Evening.new(all[index])
  for planned in solutions[index] {
    row_and_call(edit game, planned)
    while game.ending() is none and not game.is_still() { game.tick() }
  }

  expect game.ending() == :all_home
  expect 2 * game.voice >= game.full_voice and 2 * game.now <= game.dark_at
}

test "every map is the size of the screen, and no goat on it is left out" {
  level = all[each(0..all.size)]
  herd = Evening.new(level).herd
  expect herd.fjord.rows.size == map_height and herd.fjord.rows.all(row => row.size == map_width)
  expect herd.goats.size == level.map.bytes.count(mark => mark.is_letter())
}
