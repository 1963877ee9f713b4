import ./faces { Vector }
import ./grid { Compass, Tile }
import ./sound { Bearing }

fn herd_at(columns: [Int]) -> Herd {
  Herd.new(Fjord.new("....==.."), columns.map(x => Goat.new(:astrid, Tile { x, y: 0 })))
}

// Keeps a call from the east ringing on every tile, for this many ticks.
fn lure_east(edit herd: Herd, ticks: Size) {
  rays = List.filled_by(8, x => Ray.new(Tile { x, y: 0 }, 270.0, 50))
  for now in 1..=ticks { herd.advance(rays, now) }
}

test "a goat takes a step in every 15 ticks" {
  var herd = herd_at([0])
  lure_east(edit herd, 44)
  expect herd.goats[0].tile.x == 2 and herd.is_stirring() and herd.home.is_empty()
}

test "goats are counted in the order that they arrive, and then stay in the pen" {
  var herd = herd_at([0, 3, 7])
  lure_east(edit herd, 300)
  expect herd.home == [1, 0] and not herd.is_all_home()
  expect herd.goats.map(goat => goat.tile.x) == [4, 4, 7]
}

test "two goats that arrive together are each counted once" {
  var herd = herd_at([2, 2])
  lure_east(edit herd, 300)
  expect herd.home == [0, 1] and herd.is_all_home() and not herd.is_stirring()
}

const moor = "...\n...\n..."
const middle = Tile { x: 1, y: 1 }

// A goat that will step this way at tick 15, whatever else it hears.
fn herd_bound(way: Compass) -> Herd {
  var herd = Herd.new(Fjord.new(moor), [Goat.new(:astrid, middle)])
  lure = Ray { ..Ray.new(middle, 0.0, 1000), velocity: Vector { x: -way.dx, y: -way.dy } }
  herd.advance([lure], 1)
  herd
}

// A shout that's aimed at the middle of the moor, this many ticks after it was sent in open air.
fn shout_from(source: Tile, age: Int) -> List<Ray> {
  angle = F64(middle.x - source.x).atan2(F64(source.y - middle.y))
  aim = angle.to_degrees().round().to_int() else panic("an angle is a finite number")
  sound.arc(source, Bearing(aim.floor_mod(360)), 120).map(ray => {
    flown = Vector { x: ray.velocity.x * age, y: ray.velocity.y * age }
    Ray { ..ray, position: ray.position.plus(flown), strength: 120 - age }
  })
}

// This knows nothing of how a goat listens. The arc starts short of the goat and ends past it, so
// they met, and the distance alone says how strong the call was there.
test "a call never passes through a goat unheard, from any side and at any moment of any step" {
  (dx, dy) = (each(-37, -22, -9, 0, 14, 30), each(-34, -19, -8, 11, 26))
  source = Tile { x: middle.x + dx, y: middle.y + dy }
  ticks_away = (4 * (dx * dx + dy * dy)).isqrt()
  for age_at_step in ticks_away - 4..=ticks_away + 4 {
    flight = List.filled_by(19, i => shout_from(source, age_at_step - 9 + i))
    for way in Compass.all {
      var herd = herd_bound(way)
      for i, rays in flight { herd.advance(rays, 6 + i) }
      goat = herd.goats[0]
      heard = goat.memory.filter(arrival => arrival.tick > 1)
      expect goat.tile == middle.toward(way) and not heard.is_empty()
      expect heard.all(arrival => (120 - arrival.strength - ticks_away).abs() <= 5)
    }
  }
}
