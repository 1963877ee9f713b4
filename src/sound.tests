import ./evening { Call }
import ./fjord { find_mark }
import ./levels { answering_wall }

const hall = """
  ########◣~
  #◤......◥#
  #........#
  #...::...#
  #~~~~~~~~#
  #◣~~~~~~◢#
  ####~~####
  """

fn course_in_hall(x: Int, y: Int, degrees: F64) -> List<Ray> {
  Ray.new(Tile { x, y }, degrees, 100).course(Fjord.new(hall))
}

fn first_echo(course: [Ray]) -> Ray {
  course.first_where(ray => ray.reflections == 1) else panic("there's no echo")
}

test "a ray crosses water, ravines and ledges at half a tile a tick" {
  ray = course_in_hall(4, 5, 0.0)[8]
  expect ray.position.tile() == Tile { x: 4, y: 1 } and ray.comes_from() == :south
  expect ray.strength == 92 and ray.reflections == 0
}

test "a flat face sends a ray back, a quarter weaker" {
  echo = first_echo(course_in_hall(4, 5, 0.0))
  expect echo.comes_from() == :north and echo.strength == 67
}

test "a ray leaves a flat face at the angle at which it came" {
  expect first_echo(course_in_hall(3, 4, 30.0)).velocity == Vector { x: 256, y: 443 }
}

test "a slanted face turns a ray through a right angle" {
  expect first_echo(course_in_hall(1, 4, 0.0)).comes_from() == :west
  expect first_echo(course_in_hall(8, 4, 0.0)).comes_from() == :east
  expect first_echo(course_in_hall(4, 5, 90.0)).comes_from() == :south
  expect first_echo(course_in_hall(4, 5, 270.0)).comes_from() == :south
}

test "a ray that would cut through a thin tip between two ticks is reflected" {
  (position, velocity) = (Vector { x: 100, y: 700 }, Vector { x: 0, y: 512 })
  fjord = Fjord.new("◢\n~")
  expect not is_inside_rock(fjord, position) and not is_inside_rock(fjord, position.plus(velocity))
  expect Ray { position, velocity, strength: 9 }.advanced(fjord)?.comes_from() == :east
}

test "in a square corner, both walls reflect a ray in one tick, and send it back" {
  (x, y) = each((900, 1000), (1000, 900))
  ray = Ray { position: Vector { x, y }, velocity: Vector { x: 362, y: 362 }, strength: 17 }
  expect ray.advanced(Fjord.new("~#\n##")) == Ray {
    position: Vector { x: 2048 - x - 362, y: 2048 - y - 362 },
    velocity: Vector { x: -362, y: -362 },
    strength: 9,
    reflections: 2,
  }
}

// One ray meets the floor and then the slant, and the other the slant and then the floor.
test "in a wide corner, the face that a ray reaches first reflects it first" {
  (position, velocity, echo) = each(
    (Vector { x: 900, y: 1000 }, Vector { x: 490, y: 130 }, Vector { x: 130, y: -490 }),
    (Vector { x: 1100, y: 900 }, Vector { x: -130, y: 490 }, Vector { x: -490, y: -130 }),
  )
  expect Ray { position, velocity, strength: 9 }.advanced(Fjord.new("~◢\n##"))?.velocity == echo
}

// The face that it meets there belongs to the tile to the north, which it neither leaves nor
// enters.
test "a ray that ends a tick on the corner of a rock is reflected, and doesn't go in" {
  ray = arc(Tile { x: 17, y: 17 }, 15, Call.shout.strength)[81]
  course = ray.course(Fjord.new(answering_wall.map))
  expect course[64].position == Vector { x: 32 * 1024, y: 19 * 1024 }
  expect course[64].reflections == 1 and course[65].reflections == 2
}

// It meets the flat rock a hundredth of a tile from the islet's slanted face.
test "a ray that's reflected at the foot of a slant doesn't get past the slant" {
  ray = arc(Tile { x: 37, y: 17 }, 240, Call.shout.strength)[42]
  course = ray.course(Fjord.new(answering_wall.map))
  expect course[8].velocity == Vector { x: -264, y: -439 } and course[8].reflections == 2
}

// The ray would go in and out of one thin tip, and then into another.
test "of two faces that a ray would cross in one tick, the nearer reflects it" {
  (map, y, dy) = each(("◢\n◣", 700, 512), ("◤\n◥", 1348, -512))
  ray = Ray { position: Vector { x: 100, y }, velocity: Vector { x: 0, y: dy }, strength: 9 }
  expect ray.advanced(Fjord.new(map))?.velocity == Vector { x: -512, y: 0 }
}

test "a reflected ray spends the rest of its tick on the way back" {
  ray = Ray {
    position: Vector { x: 900, y: 100 },
    velocity: Vector { x: 443, y: 256 },
    strength: 9,
  }

  expect ray.advanced(Fjord.new("~#"))?.position == Vector { x: 705, y: 356 }
}

test "a ray that leaves the map is lost" { expect course_in_hall(4, 5, 180.0).size == 4 }

test "a ray dies away" {
  expect Ray.new(Tile { x: 1, y: 4 }, 90.0, 3).course(Fjord.new(hall)).map(ray => ray.strength)
    == [3, 2, 1]
}

test "an arc spreads evenly about its aim" {
  rays = arc(Tile { x: 0, y: 0 }, 0, 100)
  expect rays[0].velocity == Vector { x: -133, y: -495 }
  expect rays[rays.size / 2].velocity == Vector { x: 0, y: -512 }
  expect rays[rays.size - 1].velocity == Vector { x: 133, y: -495 }
}

test "even as a shout dies, no point between two of its rays is beyond their reach" {
  rays = arc(Tile { x: 0, y: 0 }, 15 * each(0..24), Call.shout.strength)
  for i in 1..rays.size {
    (left, right) = (rays[i - 1].velocity, rays[i].velocity)
    gap = ((left.x - right.x).abs() + (left.y - right.y).abs()) * Call.shout.strength
    expect gap <= 2 * ray_reach
  }
}

// A goat that stands hears the rays on its tile, so this is every place where one could stand.
test "in the open, a ray of a shout stops on every tile whose center its arc sweeps" {
  aim = 15 * each(0..24)
  sea = Fjord.new(("~".repeat(121) + "\n").repeat(121))
  var reached = Set<Tile>()
  for ray in arc(Tile { x: 60, y: 60 }, aim, Call.shout.strength) {
    for later in ray.course(sea)[1..] { reached.add(later.tile()) }
  }

  for y in -59..=59 {
    for x in -59..=59 {
      off_aim = F64(x).atan2(F64(-y)) - F64(aim).to_radians()
      if 0 < x * x + y * y <= 59 * 59 and off_aim.cos() >= 15.001.to_radians().cos() {
        expect reached.has(Tile { x: 60 + x, y: 60 + y })
      }
    }
  }
}

const cave = """
  AAA#AAA
  AA◤~◥AA
  A#~~~#A
  #~~@~~#
  A#~~~◢A
  AA#~#AA
  AAA#AAA
  """

test "no call leaks from a cave whose rocks only touch at their tips" {
  fjord = Fjord.new(cave)
  for ray in arc(find_mark(cave, '@') else panic("no boat"), 15 * each(0..24), 1000) {
    for later in ray.course(fjord) { expect not is_beyond_cave(fjord, later) }
  }
}

test "nor does a ray that ends a tick exactly where two rocks touch" {
  fjord = Fjord.new("A#A\n#~#\nA#A")
  velocity = Vector { x: 128 * each(-4..=4), y: 128 * each(-4..=4) }
  ray = Ray { position: center_of(Tile { x: 1, y: 1 }), velocity, strength: 99 }
  for later in ray.course(fjord) { expect not is_beyond_cave(fjord, later) }
}

fn is_beyond_cave(fjord: Fjord, ray: Ray) -> Bool { fjord.at(ray.tile()) is :ledge | :beyond }

// This looks at the terrain alone, and knows nothing about faces.
fn is_inside_rock(fjord: Fjord, point: Vector) -> Bool {
  (x, y) = (point.x.floor_mod(1024), point.y.floor_mod(1024))
  x > 0 and y > 0 and match fjord.at(point.tile()) {
    :rock => true
    :slant(:northwest) => x + y > 1024
    :slant(:southeast) => x + y < 1024
    :slant(:northeast) => x < y
    :slant(:southwest) => x > y
    else => false
  }
}

// Five tiles by five, with water in the middle.
fn rocks(picks: [u8; 25]) -> Fjord {
  marks = "~~~#◢◣◤◥".char_list()
  var map = ""
  for i, pick in picks {
    map.push_char(if i == 12 { '@' } else { marks[pick % marks.size] })
    if i % 5 == 4 { map.push('\n') }
  }

  Fjord.new(map)
}

test "among any rocks, a ray stays out of them and weakens at each turn" (
  picks: [u8; 25],
  aim: Bearing,
) {
  fjord = rocks(picks)
  for ray in arc(Tile { x: 2, y: 2 }, aim, 200) {
    course = ray.course(fjord)
    for i in 1..course.size {
      (before, after) = (course[i - 1], course[i])
      expect not is_inside_rock(fjord, after.position)
      expect after.velocity == before.velocity or 4 * after.strength <= 3 * before.strength
    }
  }
}

// Mirrors work the same both ways. This knows nothing about faces, or how many a ray meets.
test "among any rocks, a ray that's sent back returns to where it was a tick ago" (
  picks: [u8; 25],
  aim: Bearing,
) {
  fjord = rocks(picks)
  for ray in arc(Tile { x: 2, y: 2 }, aim, 200) {
    course = ray.course(fjord)
    for i in 1..course.size {
      (before, after) = (course[i - 1], course[i])
      if is_aimed_at_corner(before) or fjord.at(after.position.tile()) is :beyond { continue }
      velocity = Vector { x: -after.velocity.x, y: -after.velocity.y }
      expect Ray { ..after, velocity, strength: 200 }.advanced(fjord)?.position == before.position
    }
  }
}

// Where two faces meet, either may reflect a ray that hits the very point.
fn is_aimed_at_corner(ray: Ray) -> Bool {
  Ray { position, velocity, .. } = ray
  x = (position.x + velocity.x / 2 + 512).floor_div(1024) * 1024
  y = (position.y + velocity.y / 2 + 512).floor_div(1024) * 1024
  (x - position.x) * velocity.y == (y - position.y) * velocity.x
}
