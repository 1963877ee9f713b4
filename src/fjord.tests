const cove = """
  #◤.A=
  ..:..
  :.~@.
  ~~.~~
  """

fn terrain_at(x: Int, y: Int) -> Terrain { Fjord.new(cove).at(Tile { x, y }) }

fn can_walk(x: Int, y: Int, way: Compass) -> Bool { Fjord.new(cove).can_walk(Tile { x, y }, way) }

test "a map's marks become terrain" {
  expect List.filled_by(5, x => terrain_at(x, 0))
    == [:rock, :slant(:southeast), :ledge, :ledge, :pen]
  expect List.filled_by(5, x => terrain_at(x, 2)) == [:ravine, :ledge, :water, :water, :ledge]
  expect terrain_at(each(-1, 5), 0) == :beyond and terrain_at(0, each(-1, 4)) == :beyond
}

test "the boat and the goats are found by their marks" {
  expect find_mark(cove, '@') == Tile { x: 3, y: 2 }
  expect find_mark(cove, 'A') == Tile { x: 3, y: 0 }
  expect find_mark(cove, 'B') is none
}

test "a goat can walk on ledges and into the pen" {
  expect can_walk(3, 0, each(Compass.east, Compass.west, Compass.south, Compass.southeast))
}

test "a goat can't walk into rock, a ravine, the water or off the map" {
  expect not can_walk(1, 1, each(Compass.northwest, Compass.north, Compass.east, Compass.southeast))
  expect not can_walk(3, 0, :north)
}

test "a goat cuts a corner, but doesn't leap from tip to tip" {
  expect can_walk(0, 1, :southeast)
  expect not can_walk(1, 2, :southeast)
}

test "a diagonal step needs footing on just one side, whichever way it goes" {
  way = each(Compass.all.filter(way => way.is_diagonal()))
  (beside, above) = (each('.', '=', ':', '~', '#'), each('.', '=', ':', '~', '#'))
  var rows: List<List<Char>> = List.filled(3, List.filled(3, '.'))
  rows[1][1 + way.dx] = beside
  rows[1 + way.dy][1] = above
  fjord = Fjord.new(rows.map(row => "{row[0]}{row[1]}{row[2]}").join("\n"))
  expect fjord.can_walk(Tile { x: 1, y: 1 }, way) == (beside is '.' | '=' or above is '.' | '=')
}
