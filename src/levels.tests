import ./evening { Call, Evening }
import ./grid { Compass, Tile }

// Row to this column and row, aim this way, and call.
type Move = (Int, Int, Int, Call)

const solutions: List<List<Move>> = [
  [(31, 19, 315, :shout), (16, 17, 45, :shout), (22, 17, 15, :murmur)],
  [(15, 14, 15, :shout), (31, 16, 330, :shout)],
  [
    (37, 14, 300, :shout),
    (38, 13, 345, :shout),
    (32, 13, 315, :shout),
    (33, 15, 300, :murmur),
    (15, 14, 75, :shout),
  ],
  [
    (21, 9, 90, :shout),
    (20, 9, 90, :shout),
    (22, 10, 75, :shout),
    (28, 9, 120, :shout),
    (28, 10, 75, :shout),
    (20, 10, 105, :shout),
  ],
  [
    (27, 18, 15, :shout),
    (29, 17, 15, :shout),
    (3, 16, 75, :shout),
    (21, 16, 60, :shout),
    (20, 15, 45, :murmur),
    (9, 19, 60, :murmur),
    (8, 15, 225, :shout),
    (31, 14, 0, :shout),
    (32, 16, 0, :shout),
    (32, 16, 30, :shout),
    (34, 16, 15, :shout),
    (28, 16, 15, :shout),
    (20, 14, 60, :shout),
  ],
]

// Plays at a person's pace, with three seconds to think, and waits for the goats to settle.
fn Evening.play(edit self, move: Move) {
  (x, y, aim, call) = move
  while @boat != Tile { x, y } and @ending() is none {
    @row(
      if @boat.x != x { Compass.nearest(x - @boat.x, 0) } else { Compass.nearest(0, y - @boat.y) }
    )
    for _ in 0..3 { @tick() }
  }

  while @aim != aim { @turn(:right) }
  for _ in 0..75 { @tick() }
  @call(call)
  while @ending() is none and (@herd.is_stirring() or not @rays.is_empty()) { @tick() }
}

test "every evening can be won with half of its voice and daylight" {
  index = each(0..all.size)
  var game = Evening.new(all[index])
  for move in solutions[index] { game.play(move) }
  expect game.ending() == :all_home
  expect 2 * game.voice >= game.full_voice and 2 * game.now <= game.dark_at
}

test "every map is the size of the screen, and no goat on it is left out" {
  level = all[each(0..all.size)]
  herd = Evening.new(level).herd
  expect herd.fjord.rows.size == map_height and herd.fjord.rows.all(row => row.size == map_width)
  expect herd.goats.size == level.map.bytes.count(mark => mark.is_letter())
}

test "no goat moves in an evening without a call" {
  var game = Evening.new(all[each(0..all.size)])
  goats = game.herd.goats
  while game.ending() is none { game.tick() }
  expect game.ending() == :dark and game.herd.goats == goats
}
