// The land and the water, as seen from above.
import ./grid { Compass, Tile }

pub type Diagonal = Compass where it.is_diagonal()

pub type Terrain =
  | water
  | ledge
  | pen
  | ravine
  | rock
  // Rock that fills half of its tile, and whose slanted face looks this way.
  | slant(Diagonal)
  // Whatever lies off the map.
  | beyond

pub type Fjord { pub readonly rows: List<List<Terrain>> }

// Reads a map, in which @ is the boat on the water, and a capital letter is a goat on a ledge. Maps
// are part of the program, so a mistake in one is a bug.
pub fn Fjord.new(map: Str) -> Fjord {
  Fjord { rows: map.lines().map(line => line.char_list().map(mark => terrain_for(mark))) }
}

fn terrain_for(mark: Char) -> Terrain {
  match mark {
    '~' | '@' => :water
    '.' | 'A'..='Z' => :ledge
    '=' => :pen
    ':' => :ravine
    '#' => :rock
    '◢' => :slant(:northwest)
    '◣' => :slant(:northeast)
    '◤' => :slant(:southeast)
    '◥' => :slant(:southwest)
    else => panic("a map has an unknown mark")
  }
}

// Returns the tile where a map has this mark.
pub fn find_mark(map: Str, mark: Char) -> Tile? {
  for y, line in map.lines() {
    if line.char_list().find(mark) is some(x) { return Tile { x, y } }
  }

  none
}

pub fn Fjord.at(self, tile: Tile) -> Terrain {
  row = @rows.get(tile.y) else return :beyond
  row.get(tile.x) else :beyond
}

pub fn Fjord.has_footing(self, tile: Tile) -> Bool { @at(tile) is :ledge | :pen }

// Whether a goat can take this step. It can cut a corner, but it won't leap diagonally between two
// ledges that only touch at their tips.
pub fn Fjord.can_walk(self, from: Tile, way: Compass) -> Bool {
  claim if result { @at(from.toward(way)) is :ledge | :pen }

  // Nothing but an edge bars a straight step.
  claim if (way.dx == 0 or way.dy == 0)
      and @at(from) is :ledge
      and @at(from.toward(way)) is :ledge | :pen {
    result
  }

  // A diagonal one also needs footing on either of the two tiles that it passes between.
  claim if way.dx != 0 and way.dy != 0 and @at(from.toward(way)) is :ledge | :pen {
    result
      == (@at(Tile { x: from.x + way.dx, y: from.y }) is :ledge | :pen
        or @at(Tile { x: from.x, y: from.y + way.dy }) is :ledge | :pen)
  }

  to = from.toward(way)
  @has_footing(to)
    and (@has_footing(Tile { x: to.x, y: from.y }) or @has_footing(Tile { x: from.x, y: to.y }))
}
