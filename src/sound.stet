// A call is a fan of rays, whose tips make an arc. Each ray travels and is reflected by itself.
import ./faces {
  Face, Vector, center_of, edge_of, first_face, is_clear_way, is_in_air, span, tile_size,
}
import ./fjord { Fjord }
import ./grid { Compass, Tile, points_along }

// How far a ray travels in a tick, during which it loses 1 of its strength.
const speed = tile_size / 2

// A call spreads this many degrees to each side of its aim.
const spread = 15

// With this many, the gaps in the widest arc are too narrow for a goat to stand in.
const rays_per_degree = 3

// Along x and y together, every point of an arc is at least this near to one of its rays.
pub const ray_reach = tile_size / 3

// Degrees clockwise from north.
pub type Bearing = Int where 0 <= it < 360

pub type Strength = Int where it >= 1

pub data Ray { position: Vector, velocity: Vector, strength: Strength, reflections: Size = 0 }

// The ray is outside the rock, and is no faster than sound along either axis.
pub spec fn is_aloft(fjord: Fjord, ray: Ray) -> Bool {
  is_in_air(fjord, ray.position) and ray.velocity.x.abs() <= speed and ray.velocity.y.abs() <= speed
}

pub fn Ray.new(from: Tile, degrees: F64, strength: Strength) -> Ray {
  angle = degrees.to_radians()
  velocity = Vector { x: share_of_speed(angle.sin()), y: share_of_speed(-angle.cos()) }
  Ray { position: center_of(from), velocity, strength }
}

fn share_of_speed(share: F64) -> Int {
  (F64(speed) * share).round().to_int(-speed, speed) else panic("a ray's angle is a finite number")
}

pub fn arc(from: Tile, aim: Bearing, strength: Strength) -> List<Ray> {
  // A call begins at the caller, at its full strength, and not as an echo.
  claim not result.is_empty() and every ray in result {
    ray.position == center_of(from) and ray.strength == strength and ray.reflections == 0
  }

  claim every ray in result {
    ray.velocity.x.abs() <= speed and ray.velocity.y.abs() <= speed
  }

  List.filled_by(2 * spread * rays_per_degree + 1, i => {
    Ray.new(from, F64(aim - spread) + F64(i) / F64(rays_per_degree), strength)
  })
}

pub fn Ray.is_echo(self) -> Bool { @reflections > 0 }

// The way that a listener has to turn to face this ray.
pub fn Ray.comes_from(self) -> Compass {
  claim if @velocity.x != 0 or @velocity.y != 0 { points_along(result, -@velocity.x, -@velocity.y) }

  Compass.nearest(-@velocity.x, -@velocity.y)
}

// The tile where the ray can be heard. Rocks may touch at a corner, so a ray that's exactly on one
// is still on the tile that it came over.
pub fn Ray.tile(self) -> Tile {
  // It's inside that tile, or on its north or west side, or leaving it by a corner.
  spec x = @position.x - result.x * tile_size
  spec y = @position.y - result.y * tile_size
  claim (0 <= x < tile_size and 0 <= y < tile_size and x + y > 0)
    or (x == (if @velocity.x > 0 { tile_size } else { 0 })
      and y == (if @velocity.y > 0 { tile_size } else { 0 }))

  tile = @position.tile()
  if @position != edge_of(tile, :northwest) { return tile }
  Tile {
    x: if @velocity.x > 0 { tile.x - 1 } else { tile.x },
    y: if @velocity.y > 0 { tile.y - 1 } else { tile.y },
  }
}

pub fn Ray.is_near(self, point: Vector) -> Bool {
  (@position.x - point.x).abs() + (@position.y - point.y).abs() <= ray_reach
}

// What's left of a strength when each of these reflections has taken a quarter of it.
spec fn weakened(strength: Int, reflections: Int) -> Int {
  if reflections <= 0 { strength } else { weakened(strength, reflections - 1) * 3 / 4 }
}

// Returns the ray a tick later, or none if it has died away or left the map.
pub fn Ray.advanced(self, fjord: Fjord) -> Ray? {
  // A ray never holds its strength, so no echo rings for ever.
  claim if result is some(next) { next.strength < @strength }

  // The tick takes 1 of its strength, and every reflection a quarter.
  claim if result is some(next) {
    next.strength == weakened(@strength - 1, next.reflections - @reflections)
  }

  // With nothing in its way, it flies straight on until it's off the map or has no strength left.
  claim if fjord.at(@position.tile()) is :beyond or @strength == 1 {
    result is none
  } else if first_face(fjord, @position, @position.plus(@velocity)) is none {
    result == some(Ray { ..self, position: @position.plus(@velocity), strength: @strength - 1 })
  }

  // An echo comes off the face itself. It's the mirror image of what the ray would have been,
  // unless another face is in the way of that and reflects it too.
  claim if first_face(fjord, @position, @position.plus(@velocity)) is some(face)
      and result is some(echo) {
    image = face.mirror_point(@position.plus(@velocity))
    if first_face(fjord, @position, image) is none {
      echo.position == image
        and echo.velocity == face.mirror_velocity(@velocity)
        and echo.reflections == @reflections + 1
    } else {
      echo.reflections >= @reflections + 2
    }
  }

  // Only a face that's in its way reflects it, and it ends there only for want of strength.
  claim before Ray.reflected(_, face) { last first_face returned some(face) }
  claim if result is none and fjord.at(@position.tile()) is not :beyond and @strength > 1 {
    Ray.reflected returned none
  }

  // It never gets into the rock, or through any of it between two ticks.
  claim if is_aloft(fjord, self) and result is some(next) {
    is_aloft(fjord, next) and is_clear_way(fjord, @position, next.position)
  }

  if fjord.at(@position.tile()) is :beyond { return none }

  strength = try Strength.of(@strength - 1)
  var next = Ray { ..self, position: @position.plus(@velocity), strength }
  spec flown = next

  // In a corner, the echo from one face can end behind another.
  while first_face(fjord, @position, next.position) is some(face) {
    invariant span(@position, next.position) <= span(@position, flown.position)
    invariant if is_aloft(fjord, self) {
      next.velocity.x.abs() <= speed and next.velocity.y.abs() <= speed
    }

    invariant next == flown
      or (first_face(fjord, @position, flown.position) is some(first)
        and (flown.reflected(first) == some(next)
          or (first_face(fjord, @position, first.mirror_point(flown.position)) is not none
            and next.reflections >= @reflections + 2)))

    next = try next.reflected(face)
  }

  next
}

// Turns a ray that has gone behind a face into its echo, unless that would have no strength.
fn Ray.reflected(self, face: Face) -> Ray? {
  claim match result {
    none => @strength == 1
    some(echo) => echo.position == face.mirror_point(@position)
      and echo.velocity == face.mirror_velocity(@velocity)
  }

  Ray {
    position: face.mirror_point(@position),
    velocity: face.mirror_velocity(@velocity),
    strength: try Strength.of(@strength * 3 / 4),
    reflections: @reflections + 1,
  }
}

// Returns the ray as it is now, and after each tick until it's gone.
pub fn Ray.course(self, fjord: Fjord) -> List<Ray> {
  var course: List<Ray> = [self]
  while course[course.size - 1].advanced(fjord) is some(next) { course.push(next) }
  course
}
