// What a goat hears, what it remembers, and where that makes it walk.
import ./faces { edge_of, tile_size }
import ./fjord { Fjord }
import ./grid { Compass, Tile }
import ./sound { Ray, Strength }

pub const memory_ticks = 75

pub table Name | initial: Char | title: Str {
  astrid       | 'A'           | "Astrid"
  bruse        | 'B'           | "Bruse"
  clover       | 'C'           | "Clover"
  dagny        | 'D'           | "Dagny"
  eira         | 'E'           | "Eira"
}

pub data Arrival { from: Compass, strength: Strength, is_echo: Bool, tick: Size }

// `lure` is the arrival that led the step. What the goat met on the way may have replaced it since.
pub data Step { to: Tile, lure: Arrival }

// `memory` has the oldest arrival first, and `trail` has all of the evening's steps in order.
pub type Goat {
  pub readonly name: Name,
  pub readonly tile: Tile,
  pub readonly memory: List<Arrival>,
  pub readonly trail: List<Step>,
}

pub fn Goat.new(name: Name, tile: Tile) -> Goat {
  claim result.tile == tile and result.memory.is_empty() and result.trail.is_empty()

  Goat { name, tile, memory: [], trail: [] }
}

// A goat meets the rays on the tile that it leaves, on the one that it takes, and at the point
// halfway between. For a goat that stands, `from` and `to` are the same.
spec fn is_met(ray: Ray, from: Tile, to: Tile) -> Bool {
  dx = ray.position.x - (from.x + to.x + 1) * (tile_size / 2)
  dy = ray.position.y - (from.y + to.y + 1) * (tile_size / 2)
  ray.tile() == from or ray.tile() == to or 3 * (dx.abs() + dy.abs()) <= tile_size
}

pub spec fn is_made_by(arrival: Arrival, ray: Ray, now: Int) -> Bool {
  arrival.from == ray.comes_from()
    and arrival.strength == ray.strength
    and arrival.is_echo == (ray.reflections > 0)
    and arrival.tick == now
}

// `memory` is `earlier`, and then one arrival for each of these rays, in their order.
spec fn is_heard_after(earlier: [Arrival], rays: [Ray], memory: [Arrival], now: Int) -> Bool {
  memory.size == earlier.size + rays.size
    and (every i in 0..earlier.size { memory[i] == earlier[i] })
    and (every i in 0..rays.size { is_made_by(memory[earlier.size + i], rays[i], now) })
}

// The goat remembers its recent arrivals, then the rays on its tile, and nothing else. The order
// matters, since it breaks a tie within a tick.
pub spec fn has_listened(before: Goat, memory: [Arrival], rays: [Ray], now: Int) -> Bool {
  recent = before.memory.filter(arrival => now - arrival.tick < memory_ticks)
  is_heard_after(recent, rays.filter(ray => ray.tile() == before.tile), memory, now)
}

// What it meets during a step comes after all that it had heard before, and nothing else is added.
pub spec fn has_met(
  from: Tile,
  to: Tile,
  heard: [Arrival],
  memory: [Arrival],
  rays: [Ray],
  now: Int,
) -> Bool {
  is_heard_after(
    heard,
    rays.filter(ray => is_met(ray, from, to) and ray.tile() != from),
    memory,
    now,
  )
}

pub fn Goat.listen(edit self, rays: [Ray], now: Size) {
  claim @name == old @name and @tile == old @tile and @trail == old @trail
  claim has_listened(old self, @memory, rays, now)

  @memory.retain(arrival => now - arrival.tick < memory_ticks)
  for ray in rays {
    if ray.tile() == @tile { @hear(ray, now) }
  }
}

fn Goat.hear(edit self, ray: Ray, now: Size) {
  is_echo = ray.is_echo()
  @memory.push(Arrival { from: ray.comes_from(), strength: ray.strength, is_echo, tick: now })
}

spec fn is_strongest(arrival: Arrival, memory: [Arrival]) -> Bool {
  every other in memory { other.strength <= arrival.strength }
}

// Of two that are equally strong the later wins, and within a tick, the one that was heard first.
spec fn is_lure_at(memory: [Arrival], at: Int) -> Bool {
  0 <= at < memory.size and is_strongest(memory[at], memory) and every i, other in memory {
    if other.strength == memory[at].strength {
      other.tick < memory[at].tick or (other.tick == memory[at].tick and at <= i)
    }
  }
}

// Returns the arrival that the goat is following.
pub fn Goat.lure(self) -> Arrival? {
  claim (result is none) == @memory.is_empty()
  claim if result is some(chosen) {
    any at, arrival in @memory { is_lure_at(@memory, at) and arrival == chosen }
  }

  @memory.max_by(arrival => (arrival.strength, arrival.tick))
}

// The goat took a step toward its strongest arrival, unless that way was barred or it had none.
pub spec fn has_followed(fjord: Fjord, from: Tile, to: Tile, memory: [Arrival]) -> Bool {
  if memory.is_empty() { return to == from }
  any at, arrival in memory {
    is_lure_at(memory, at)
      and to == if fjord.can_walk(from, arrival.from) { from.toward(arrival.from) } else { from }
  }
}

// The trail gained the step that the goat took, if it took one, with the arrival that led it.
pub spec fn has_traced(before: Goat, after: Goat, memory: [Arrival]) -> Bool {
  if after.tile == before.tile { return after.trail == before.trail }
  any at, lure in memory {
    is_lure_at(memory, at) and after.trail == before.trail + [Step { to: after.tile, lure }]
  }
}

// Takes a step, and hears the rays that it meets beyond the tile where it has just listened. They
// would be behind it by the next tick.
pub fn Goat.walk(edit self, fjord: Fjord, rays: [Ray], now: Size) {
  claim @name == old @name
  claim has_followed(fjord, old @tile, @tile, old @memory)
  claim has_traced(old self, self, old @memory)

  // Whatever it hears, it never goes over an edge, or jumps across one.
  claim @tile == old @tile or fjord.at(@tile) is :ledge | :pen
  claim (@tile.x - old @tile.x).abs() <= 1 and (@tile.y - old @tile.y).abs() <= 1

  // It adds to its memory just what it meets, and so nothing if it stands.
  claim if @tile == old @tile { @memory == old @memory }
  claim has_met(old @tile, @tile, old @memory, @memory, rays, now)

  lure = @lure() else return
  way = lure.from
  if not fjord.can_walk(@tile, way) { return }

  from = @tile
  @tile = from.toward(way)
  @trail.push(Step { to: @tile, lure })
  for at, ray in rays {
    invariant has_met(from, @tile, old @memory, @memory, rays[..at], now)

    if is_stepped_into(ray, from, way) { @hear(ray, now) }
  }
}

// A diagonal step goes through a corner, which an arc can cross with no ray on either tile.
fn is_stepped_into(ray: Ray, from: Tile, way: Compass) -> Bool {
  claim result == (is_met(ray, from, from.toward(way)) and ray.tile() != from)

  tile = ray.tile()
  tile == from.toward(way) or (tile != from and ray.is_near(edge_of(from, way)))
}
