// Where a straight line meets the rock. It's all in whole numbers, so that no rounding can open a
// crack between two faces.
part proofs/block, proofs/faces

import ./fjord { Fjord, Terrain }
import ./grid { Compass, Tile }

// The length of a tile's side, in a Vector's units.
pub const tile_size = 1024

// A position or a velocity.
pub data Vector { x: Int, y: Int }

pub fn center_of(tile: Tile) -> Vector {
  Vector { x: tile.x * tile_size + tile_size / 2, y: tile.y * tile_size + tile_size / 2 }
}

// Returns the middle of one of a tile's sides, or for a diagonal direction, its corner.
pub fn edge_of(tile: Tile, way: Compass) -> Vector {
  center_of(tile).plus(Vector { x: way.dx * tile_size / 2, y: way.dy * tile_size / 2 })
}

pub fn Vector.tile(self) -> Tile {
  // An edge belongs to the tile to its east or south.
  claim 0 <= @x - result.x * tile_size < tile_size and 0 <= @y - result.y * tile_size < tile_size

  Tile { x: @x.floor_div(tile_size), y: @y.floor_div(tile_size) }
}

pub fn Vector.plus(self, other: Vector) -> Vector { Vector { x: @x + other.x, y: @y + other.y } }

fn Vector.minus(self, other: Vector) -> Vector { Vector { x: @x - other.x, y: @y - other.y } }

// Whether a point is in the air over this tile, or on the edge of that air. The point is given in
// units that are `scale` times as fine as a Vector's. This knows nothing about faces.
pub spec fn is_air_of(fjord: Fjord, tile: Tile, x: Int, y: Int, scale: Int) -> Bool {
  half = scale * (tile_size / 2)
  (east, south) = (x - scale * tile.x * tile_size - half, y - scale * tile.y * tile_size - half)
  east.abs() <= half and south.abs() <= half and match fjord.at(tile) {
    :rock => false
    :slant(:northwest) => east + south <= 0
    :slant(:northeast) => east >= south
    :slant(:southwest) => east <= south
    :slant(_) => east + south >= 0
    :water | :ledge | :pen | :ravine | :beyond => true
  }
}

// A point on the seam between two tiles of rock isn't in the air.
pub spec fn is_in_air(fjord: Fjord, point: Vector) -> Bool {
  any tile: Tile { is_air_of(fjord, tile, point.x, point.y, 1) }
}

pub spec data Fraction { part: Int, whole: Int }

pub spec fn is_in_air_at(fjord: Fjord, from: Vector, to: Vector, along: Fraction) -> Bool {
  x = from.x * along.whole + (to.x - from.x) * along.part
  y = from.y * along.whole + (to.y - from.y) * along.part
  any tile: Tile { is_air_of(fjord, tile, x, y, along.whole) }
}

// The whole line between two points is in the air, so it cuts through no rock, however thin.
pub spec fn is_clear_way(fjord: Fjord, from: Vector, to: Vector) -> Bool {
  is_in_air(fjord, to) and every along: Fraction {
    if 0 < along.part <= along.whole { is_in_air_at(fjord, from, to, along) }
  }
}

pub spec fn span(from: Vector, to: Vector) -> Int {
  max((to.x - from.x).abs(), (to.y - from.y).abs())
}

pub spec fn is_short_way(from: Vector, to: Vector) -> Bool {
  (to.x - from.x).abs() < tile_size and (to.y - from.y).abs() < tile_size
}

// A side of one tile of rock, which is open to the air in the direction of `looks`.
pub type Face { middle: Vector, looks: Compass }

// The face is on a tile of rock, and the line from `from` to `to` crosses it.
spec fn is_in_way(fjord: Fjord, face: Face, from: Vector, to: Vector) -> Bool {
  is_crossed_by(face, from, to) and any tile: Tile { is_on_rock(fjord, face, tile) }
}

spec fn is_on_rock(fjord: Fjord, face: Face, tile: Tile) -> Bool {
  fjord.at(tile) is :rock | :slant(_)
    and has_face(fjord, tile, face.looks)
    and is_face_of(face, tile, face.looks)
}

// Returns the first face on the way between two points, which are less than a tile apart.
pub fn first_face(fjord: Fjord, from: Vector, to: Vector) -> Face? {
  // The faces seal the rock.
  claim if result is none and is_in_air(fjord, from) and is_short_way(from, to) {
    is_clear_way(fjord, from, to)
  }

  // Nothing but a face of rock is ever in the way.
  claim if result is some(face) { is_in_way(fjord, face, from, to) }

  // A point on a tile's north or west edge also touches the tile on the other side.
  first = Vector { x: min(from.x, to.x) - 1, y: min(from.y, to.y) - 1 }.tile()
  last = Vector { x: max(from.x, to.x), y: max(from.y, to.y) }.tile()
  var crossed = List<Face>()
  for y in first.y..last.y + 1 {
    for x in first.x..last.x + 1 {
      invariant every face in crossed { is_in_way(fjord, face, from, to) }
      invariant every tile: Tile {
        if crossed.is_empty()
            and first.x <= tile.x <= last.x
            and first.y <= tile.y
            and (tile.y < y or (tile.y == y and tile.x < x)) {
          not is_blocked_by(fjord, tile, from, to)
        }
      }

      crossed.append(crossed_faces(fjord, Tile { x, y }, from, to))
    }
  }

  prove if crossed.is_empty() and is_in_air(fjord, from) and is_short_way(from, to) {
    is_clear_way(fjord, from, to)
  } by {
    faces_seal_rock(fjord, from, to)
  }

  crossed.min_by(face => F64(face.height(from)) / F64(face.height(from) - face.height(to)))
}

fn crossed_faces(fjord: Fjord, tile: Tile, from: Vector, to: Vector) -> List<Face> {
  claim if result.is_empty() { not is_blocked_by(fjord, tile, from, to) }
  claim every face in result { is_in_way(fjord, face, from, to) }

  faces = faces_of(fjord, tile)
  crossed = faces.filter(face => face.is_crossed(from, to))
  prove every face in faces {
    if crossed.is_empty() { not is_crossed_by(face, from, to) }
  }

  crossed
}

fn faces_of(fjord: Fjord, tile: Tile) -> List<Face> {
  claim every face in result { is_on_rock(fjord, face, tile) }
  claim every looks: Compass {
    if has_face(fjord, tile, looks) {
      any face in result { is_face_of(face, tile, looks) }
    }
  }

  terrain = fjord.at(tile)
  if terrain is not :rock | :slant(_) { return [] }

  var faces = List<Face>()
  if terrain is :slant(looks) { faces.push(Face { middle: center_of(tile), looks }) }
  for side in [Compass.north, Compass.east, Compass.south, Compass.west] {
    if is_walled(terrain, side) and not is_walled(fjord.at(tile.toward(side)), side.opposite()) {
      faces.push(Face { middle: edge_of(tile, side), looks: side })
    }
  }

  faces
}

// Whether rock runs all along this side of a tile.
fn is_walled(terrain: Terrain, side: Compass) -> Bool {
  match terrain {
    :rock => true
    :slant(looks) => looks.dx * side.dx + looks.dy * side.dy < 0
    :water | :ledge | :pen | :ravine | :beyond => false
  }
}

// How far a point is in front of the face. A slanted face overstates this and `sideways` by √2.
fn Face.height(self, point: Vector) -> Int {
  (point.x - @middle.x) * @looks.dx + (point.y - @middle.y) * @looks.dy
}

fn Face.sideways(self, point: Vector) -> Int {
  (point.x - @middle.x) * @looks.dy - (point.y - @middle.y) * @looks.dx
}

// The face's ends count as part of it, so that nothing slips between two neighbors.
fn Face.is_crossed(self, from: Vector, to: Vector) -> Bool {
  claim result == is_crossed_by(self, from, to)

  (before, behind) = (@height(from), -@height(to))
  reach = if @looks.is_diagonal() { tile_size } else { tile_size / 2 }
  before >= 0
    and behind > 0
    and (@sideways(from) * behind + @sideways(to) * before).abs() <= reach * (before + behind)
}

pub fn Face.mirror_velocity(self, velocity: Vector) -> Vector {
  // What went into the face comes out of it, and what went along it carries on.
  claim result.x * @looks.dx + result.y * @looks.dy
    == -(velocity.x * @looks.dx + velocity.y * @looks.dy)
  claim result.x * @looks.dy - result.y * @looks.dx
    == velocity.x * @looks.dy - velocity.y * @looks.dx

  outward = velocity.x * @looks.dx + velocity.y * @looks.dy
  change = if @looks.is_diagonal() { outward } else { 2 * outward }
  Vector { x: velocity.x - change * @looks.dx, y: velocity.y - change * @looks.dy }
}

pub fn Face.mirror_point(self, point: Vector) -> Vector {
  claim @height(result) == -@height(point) and @sideways(result) == @sideways(point)

  // Seen from in front of the face, the image is no farther off than the point behind it.
  claim every from: Vector {
    if is_crossed_by(self, from, point) { span(from, result) <= span(from, point) }
  }

  @middle.plus(@mirror_velocity(point.minus(@middle)))
}
