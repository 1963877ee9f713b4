import ./faces { Vector }

const shelf = """
  ...:.
  ...:.
  ~~~~~
  """

const start = Tile { x: 1, y: 1 }

// `degrees` is the way that the ray is going.
fn ray(degrees: F64, strength: Strength) -> Ray { Ray.new(start, degrees, strength) }

fn goat_that_heard(rays: [(Size, Ray)]) -> Goat {
  var goat = Goat.new(:astrid, start)
  for (tick, heard) in rays { goat.listen([heard], tick) }
  goat
}

fn tile_after(take goat: Goat, steps: Int) -> Tile {
  for _ in 0..steps { goat.walk(Fjord.new(shelf), [], 0) }
  goat.tile
}

test "a goat stands still while a call is only on the next tile" {
  goat = goat_that_heard([(0, Ray.new(Tile { x: 2, y: 1 }, 270.0, 100))])
  expect goat.lure() is none and tile_after(goat, 3) == start
}

test "a goat walks toward where a call came from" {
  expect tile_after(goat_that_heard([(0, ray(90.0, 5))]), 1) == Tile { x: 0, y: 1 }
  expect tile_after(goat_that_heard([(0, ray(225.0, 5))]), 1) == Tile { x: 2, y: 0 }
}

test "the strongest arrival wins, whether it came first or last" {
  expect goat_that_heard([(0, ray(90.0, 9)), (5, ray(180.0, 8))]).lure()?.from == :west
  expect goat_that_heard([(0, ray(90.0, 8)), (5, ray(180.0, 9))]).lure()?.from == :north
}

test "of two that are equally strong, the later wins" {
  expect goat_that_heard([(0, ray(90.0, 9)), (1, ray(180.0, 9))]).lure()?.from == :north
  expect goat_that_heard([(0, ray(180.0, 9)), (1, ray(90.0, 9))]).lure()?.from == :west
}

test "of two that are equally strong and come in one tick, the first that was heard wins" {
  (first, second, way) = each((90.0, 180.0, Compass.west), (180.0, 90.0, Compass.north))
  var goat = goat_that_heard([(0, ray(270.0, 9))])
  goat.listen([ray(0.0, 8), ray(first, 9), ray(second, 9)], 1)
  expect goat.lure()?.from == way and tile_after(goat, 1) == start.toward(way)
}

test "in a tie, what a goat heard before its step comes before what it met during it" {
  var goat = goat_that_heard([(15, ray(180.0, 9))])
  goat.walk(Fjord.new(shelf), [Ray.new(start.toward(:north), 90.0, 9)], 15)
  expect goat.memory.map(arrival => arrival.from) == [:north, :west]
  expect goat.lure()?.from == :north
}

test "an arrival is an echo if its ray was reflected, however often" {
  reflections = each(0..3)
  goat = goat_that_heard([(0, Ray { ..ray(90.0, 9), reflections })])
  expect goat.lure()?.is_echo == (reflections != 0)
}

test "once a strong call is forgotten, a weaker one that came later takes over" {
  var goat = goat_that_heard([(0, ray(90.0, 90)), (20, ray(180.0, 8))])
  goat.listen([], 74)
  expect goat.lure()?.from == :west
  goat.listen([], 75)
  expect goat.lure()?.from == :north
  goat.listen([], 95)
  expect goat.lure() is none
}

test "a goat stops at the edge of a ravine, and doesn't slide along one" {
  expect tile_after(goat_that_heard([(0, ray(270.0, 5))]), 9) == Tile { x: 2, y: 1 }
  expect tile_after(goat_that_heard([(0, ray(each(0.0, 45.0, 315.0), 5))]), 9) == start
}

// The goat has heard a weak ray that goes this way, and steps toward it at tick 15.
fn goat_that_stepped(degrees: F64, met: Ray) -> Goat {
  var goat = goat_that_heard([(0, ray(degrees, 5))])
  goat.walk(Fjord.new(shelf), [met], 15)
  goat
}

test "what a goat meets during a step steers only its later steps, for three seconds" {
  north = Tile { x: 1, y: 0 }
  var goat = goat_that_stepped(180.0, Ray.new(north, 90.0, 50))
  expect goat.tile == north and tile_after(goat, 1) == Tile { x: 0, y: 0 }
  goat.listen([], 89)
  expect goat.lure() == Arrival { from: :west, strength: 50, is_echo: false, tick: 15 }
  goat.listen([], 90)
  expect goat.lure() is none
}

test "a trail has each step with the arrival that led it, and not one that was met on the way" {
  north = Tile { x: 1, y: 0 }
  var goat = goat_that_stepped(180.0, Ray { ..Ray.new(north, 90.0, 50), reflections: 1 })

  // The last of these is barred.
  for _ in 0..2 { goat.walk(Fjord.new(shelf), [], 30) }
  expect goat.trail.map(step => (step.to, step.lure.from, step.lure.is_echo))
    == [(north, :north, false), (Tile { x: 0, y: 0 }, :west, true)]
}

test "a goat whose step is barred hears nothing from the tile ahead" {
  goat = goat_that_stepped(0.0, Ray.new(Tile { x: 1, y: 2 }, 0.0, 50))
  expect goat.tile == start and goat.memory.size == 1
}

test "a goat that cuts a corner hears a ray at the corner, but not one farther off" {
  (offset, strength) =
    each((-512, 5), (-171, 5), (-170, 50), (-1, 50), (1, 50), (170, 50), (171, 5))
  position = Vector { x: 1024 + offset, y: 1024 - offset }
  goat = goat_that_stepped(135.0, Ray { ..ray(315.0, 50), position })
  expect goat.tile == Tile { x: 0, y: 0 } and goat.lure()?.strength == strength
}

// These are all the rocks that wall each side of a tile. Many of the rays end a tick on its
// corners.
test "a goat hears nothing from beyond rocks that touch at their tips, whatever their shapes" {
  (north, south) = (each('#', '◢', '◣'), each('#', '◤', '◥'))
  (west, east) = (each('#', '◢', '◥'), each('#', '◣', '◤'))
  fjord = Fjord.new("~{north}~\n{west}.{east}\n~{south}~")
  var goat = Goat.new(:astrid, start)
  for way in Compass.all.filter(way => way.is_diagonal()) {
    for x in -4..=4 {
      for y in -4..=4 {
        velocity = Vector { x: 128 * x, y: 128 * y }
        goat.listen(Ray { ..Ray.new(start.toward(way), 0.0, 20), velocity }.course(fjord), 0)
      }
    }
  }

  expect goat.memory.is_empty()
}
