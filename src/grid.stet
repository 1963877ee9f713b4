// Tiles and the eight directions between them. x grows to the east, and y to the south.

pub data Tile { x: Int, y: Int }

pub table Compass | dx: Int | dy: Int {
  north           | 0       | -1
  northeast       | 1       | -1
  east            | 1       | 0
  southeast       | 1       | 1
  south           | 0       | 1
  southwest       | -1      | 1
  west            | -1      | 0
  northwest       | -1      | -1
}

pub fn Tile.toward(self, way: Compass) -> Tile { Tile { x: @x + way.dx, y: @y + way.dy } }

pub fn Compass.is_diagonal(self) -> Bool { @dx != 0 and @dy != 0 }

pub fn Compass.opposite(self) -> Compass {
  claim result.dx == -@dx and result.dy == -@dy

  Compass.nearest(-@dx, -@dy)
}

// Returns the direction that's closest to a vector, which shouldn't be zero.
pub fn Compass.nearest(dx: Int, dy: Int) -> Compass {
  // 5/12 is the tangent of 22.6 degrees, which is about half the angle between two directions.
  if 12 * dy.abs() < 5 * dx.abs() {
    return if dx > 0 { :east } else { :west }
  }

  if 12 * dx.abs() < 5 * dy.abs() {
    return if dy > 0 { :south } else { :north }
  }

  if dy > 0 {
    return if dx > 0 { :southeast } else { :southwest }
  }

  if dx > 0 { :northeast } else { :northwest }
}
