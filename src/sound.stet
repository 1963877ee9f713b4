// A call is a fan of rays, whose tips make an arc. Each ray travels and is reflected by itself.
import ./faces { Vector, center_of, first_face, is_clear_way, is_in_air, tile_size }
import ./fjord { Fjord }
import ./grid { Compass, Tile, points_along }

// How far a ray travels in a tick, during which it loses 1 of its strength.
const speed = tile_size / 2

// A call spreads this many degrees to each side of its aim.
const spread = 15

// With this many, the gaps in the widest arc are too narrow for a goat to stand in.
const rays_per_degree = 3

// Along x and y together, every point of an arc is at least this near to one of its rays.
pub const ray_reach = tile_size / 3

// Degrees clockwise from north.
pub type Bearing = Int where 0 <= it < 360

pub type Strength = Int where it >= 1

pub data Ray { position: Vector, velocity: Vector, strength: Strength, reflections: Size = 0 }

// The ray is outside the rock, and is no faster than sound along either axis.
pub spec fn is_aloft(fjord: Fjord, ray: Ray) -> Bool {
  is_in_air(fjord, ray.position) and ray.velocity.x.abs() <= speed and ray.velocity.y.abs() <= speed
}

pub fn Ray.new(from: Tile, degrees: F64, strength: Strength) -> Ray {
  angle = degrees.to_radians()
  velocity = Vector { x: share_of_speed(angle.sin()), y: share_of_speed(-angle.cos()) }
  Ray { position: center_of(from), velocity, strength }
}

fn share_of_speed(share: F64) -> Int {
  (F64(speed) * share).round().to_int(-speed, speed) else panic("a ray's angle is a finite number")
}

pub fn arc(from: Tile, aim: Bearing, strength: Strength) -> List<Ray> {
  // A call begins at the caller, at its full strength, and not as an echo.
  claim not result.is_empty() and every ray in result {
    ray.position == center_of(from) and ray.strength == strength and ray.reflections == 0
  }

  claim every ray in result {
    ray.velocity.x.abs() <= speed and ray.velocity.y.abs() <= speed
  }

  List.filled_by(2 * spread * rays_per_degree + 1, i => {
    Ray.new(from, F64(aim - spread) + F64(i) / F64(rays_per_degree), strength)
  })
}

// The way that a listener has to turn to face this ray.
pub fn Ray.comes_from(self) -> Compass {
  claim if @velocity.x != 0 or @velocity.y != 0 { points_along(result, -@velocity.x, -@velocity.y) }

  Compass.nearest(-@velocity.x, -@velocity.y)
}

pub fn Ray.is_near(self, point: Vector) -> Bool {
  (@position.x - point.x).abs() + (@position.y - point.y).abs() <= ray_reach
}

// Returns the ray a tick later, or none if it has died away or left the map.
pub fn Ray.advanced(self, fjord: Fjord) -> Ray? {
  // A ray never holds its strength, so no echo rings for ever.
  claim if result is some(next) { next.strength < @strength }

  // Either it flies straight on, or it's reflected and loses at least a quarter of its strength.
  claim if result is some(next) {
    if first_face(fjord, @position, @position.plus(@velocity)) is none {
      next == Ray { ..self, position: @position.plus(@velocity), strength: @strength - 1 }
    } else {
      next.reflections == @reflections + 1 and 4 * next.strength <= 3 * @strength
    }
  }

  // It goes on until it's off the map or has no strength left, and an echo leaves as from a mirror.
  claim match first_face(fjord, @position, @position.plus(@velocity)) {
    _ if fjord.at(@position.tile()) is :beyond => result is none
    none => (result is none) == (@strength == 1)
    some(face) => match result {
      none => @strength <= 2
      some(echo) => echo.strength == (@strength - 1) * 3 / 4
        and echo.velocity == face.mirror_velocity(@velocity)
    }
  }

  // An echo comes off the face itself. It's at the mirror image of where the ray would have been,
  // unless another face is in the way of that and reflects it too.
  claim if first_face(fjord, @position, @position.plus(@velocity)) is some(face)
      and result is some(echo) {
    image = face.mirror_point(@position.plus(@velocity))
    if first_face(fjord, @position, image) is none {
      echo.position == image
    } else {
      echo.reflections >= @reflections + 2
    }
  }

  // It never gets into the rock, or through any of it between two ticks.
  claim if is_aloft(fjord, self) and result is some(next) {
    is_aloft(fjord, next) and is_clear_way(fjord, @position, next.position)
  }

  if fjord.at(@position.tile()) is :beyond { return none }

  ahead = @position.plus(@velocity)
  strength = try Strength.of(@strength - 1)
  face = first_face(fjord, @position, ahead) else return Ray { ..self, position: ahead, strength }

  // In a corner, the rebound would end in another face. The ray waits, and meets that one next.
  rebound = face.mirror_point(ahead)
  proof faces.waiting_is_clear(fjord, @position)
  Ray {
    position: if first_face(fjord, @position, rebound) is none { rebound } else { @position },
    velocity: face.mirror_velocity(@velocity),
    strength: try Strength.of(strength * 3 / 4),
    reflections: @reflections + 1,
  }
}

// Returns the ray as it is now, and after each tick until it's gone.
pub fn Ray.course(self, fjord: Fjord) -> List<Ray> {
  var course: List<Ray> = [self]
  while course[course.size - 1].advanced(fjord) is some(next) { course.push(next) }
  course
}
