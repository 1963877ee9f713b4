// Where a straight line meets the rock. It's all in whole numbers, so that no rounding can open a
// crack between two faces.
import ./fjord { Fjord, Terrain }
import ./grid { Compass, Tile }

// The length of a tile's side, in a Vector's units.
pub const tile_size = 1024

// A position or a velocity.
pub data Vector { x: Int, y: Int }

pub fn center_of(tile: Tile) -> Vector {
  Vector { x: tile.x * tile_size + tile_size / 2, y: tile.y * tile_size + tile_size / 2 }
}

// Returns the middle of one of a tile's sides, or for a diagonal direction, its corner.
pub fn edge_of(tile: Tile, way: Compass) -> Vector {
  center_of(tile).plus(Vector { x: way.dx * tile_size / 2, y: way.dy * tile_size / 2 })
}

pub fn Vector.tile(self) -> Tile {
  Tile { x: @x.floor_div(tile_size), y: @y.floor_div(tile_size) }
}

pub fn Vector.plus(self, other: Vector) -> Vector { Vector { x: @x + other.x, y: @y + other.y } }

fn Vector.minus(self, other: Vector) -> Vector { Vector { x: @x - other.x, y: @y - other.y } }

// A side of one tile of rock, which is open to the air in the direction of `looks`.
pub type Face { middle: Vector, looks: Compass }

// Returns the first face on the way between two points, which are less than a tile apart.
pub fn first_face(fjord: Fjord, from: Vector, to: Vector) -> Face? {
  // A point on a tile's north or west edge also touches the tile on the other side.
  first = Vector { x: min(from.x, to.x) - 1, y: min(from.y, to.y) - 1 }.tile()
  last = Vector { x: max(from.x, to.x), y: max(from.y, to.y) }.tile()
  var crossed = List<Face>()
  for y in first.y..=last.y {
    for x in first.x..=last.x {
      crossed.append(faces_of(fjord, Tile { x, y }).filter(face => face.is_crossed(from, to)))
    }
  }

  crossed.min_by(face => F64(face.height(from)) / F64(face.height(from) - face.height(to)))
}

fn faces_of(fjord: Fjord, tile: Tile) -> List<Face> {
  terrain = fjord.at(tile)
  if terrain is not :rock | :slant(_) { return [] }

  var faces = List<Face>()
  if terrain is :slant(looks) { faces.push(Face { middle: center_of(tile), looks }) }
  for side in [Compass.north, Compass.east, Compass.south, Compass.west] {
    if is_walled(terrain, side) and not is_walled(fjord.at(tile.toward(side)), side.opposite()) {
      faces.push(Face { middle: edge_of(tile, side), looks: side })
    }
  }

  faces
}

// Whether rock runs all along this side of a tile.
fn is_walled(terrain: Terrain, side: Compass) -> Bool {
  match terrain {
    :rock => true
    :slant(looks) => looks.dx * side.dx + looks.dy * side.dy < 0
    :water | :ledge | :pen | :ravine | :beyond => false
  }
}

// How far a point is in front of the face. A slanted face overstates this and `sideways` by √2.
fn Face.height(self, point: Vector) -> Int {
  (point.x - @middle.x) * @looks.dx + (point.y - @middle.y) * @looks.dy
}

fn Face.sideways(self, point: Vector) -> Int {
  (point.x - @middle.x) * @looks.dy - (point.y - @middle.y) * @looks.dx
}

// The face's ends count as part of it, so that nothing slips between two neighbors.
fn Face.is_crossed(self, from: Vector, to: Vector) -> Bool {
  (before, behind) = (@height(from), -@height(to))
  reach = if @looks.is_diagonal() { tile_size } else { tile_size / 2 }
  before >= 0
    and behind > 0
    and (@sideways(from) * behind + @sideways(to) * before).abs() <= reach * (before + behind)
}

pub fn Face.mirror_velocity(self, velocity: Vector) -> Vector {
  outward = velocity.x * @looks.dx + velocity.y * @looks.dy
  change = if @looks.is_diagonal() { outward } else { 2 * outward }
  Vector { x: velocity.x - change * @looks.dx, y: velocity.y - change * @looks.dy }
}

pub fn Face.mirror_point(self, point: Vector) -> Vector {
  @middle.plus(@mirror_velocity(point.minus(@middle)))
}
