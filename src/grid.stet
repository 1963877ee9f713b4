// Tiles and the eight directions between them. x grows to the east, and y to the south.

pub data Tile { x: Int, y: Int }

pub table Compass | dx: Int | dy: Int {
  north           | 0       | -1
  northeast       | 1       | -1
  east            | 1       | 0
  southeast       | 1       | 1
  south           | 0       | 1
  southwest       | -1      | 1
  west            | -1      | 0
  northwest       | -1      | -1
}

pub fn Tile.toward(self, way: Compass) -> Tile { Tile { x: @x + way.dx, y: @y + way.dy } }

pub fn Compass.is_diagonal(self) -> Bool { @dx != 0 and @dy != 0 }

pub fn Compass.opposite(self) -> Compass {
  claim result.dx == -@dx and result.dy == -@dy

  Compass.nearest(-@dx, -@dy)
}

// Whether a direction is within 23 degrees of a vector. The tangent of that is just over 0.424.
pub spec fn points_along(way: Compass, dx: Int, dy: Int) -> Bool {
  (ahead, aside) = (dx * way.dx + dy * way.dy, dx * way.dy - dy * way.dx)
  ahead > 0 and 1000 * aside.abs() <= 424 * ahead
}

// Returns the direction that's closest to a vector, which shouldn't be zero.
pub fn Compass.nearest(dx: Int, dy: Int) -> Compass {
  claim if dx != 0 or dy != 0 { points_along(result, dx, dy) }

  // 5/12 is the tangent of 22.6 degrees, which is about half the angle between two directions.
  if 12 * dy.abs() < 5 * dx.abs() {
    return if dx > 0 { :east } else { :west }
  }

  if 12 * dx.abs() < 5 * dy.abs() {
    return if dy > 0 { :south } else { :north }
  }

  if dy > 0 {
    return if dx > 0 { :southeast } else { :southwest }
  }

  if dx > 0 { :northeast } else { :northwest }
}
