// What a goat hears, what it remembers, and where that makes it walk.
import ./faces { center_of, edge_of }
import ./fjord { Fjord }
import ./grid { Compass, Tile }
import ./sound { Ray, Strength, ray_reach }

pub const memory_ticks = 75

pub table Name | initial: Char | title: Str {
  astrid       | 'A'           | "Astrid"
  bruse        | 'B'           | "Bruse"
  clover       | 'C'           | "Clover"
  dagny        | 'D'           | "Dagny"
  eira         | 'E'           | "Eira"
}

pub data Arrival { from: Compass, strength: Strength, is_echo: Bool, tick: Size }

// `memory` has the oldest arrival first.
pub type Goat {
  pub readonly name: Name,
  pub readonly tile: Tile,
  pub readonly memory: List<Arrival>,
}

pub fn Goat.new(name: Name, tile: Tile) -> Goat {
  claim result.tile == tile and result.memory.is_empty()

  Goat { name, tile, memory: [] }
}

// A goat meets the rays on the tile that it leaves, on the one that it takes, and at the point
// halfway between. For a goat that stands, `from` and `to` are the same.
spec fn is_met(ray: Ray, from: Tile, to: Tile) -> Bool {
  dx = ray.position.x - (center_of(from).x + center_of(to).x) / 2
  dy = ray.position.y - (center_of(from).y + center_of(to).y) / 2
  ray.position.tile() == from or ray.position.tile() == to or dx.abs() + dy.abs() <= ray_reach
}

pub spec fn is_made_by(arrival: Arrival, ray: Ray, now: Int) -> Bool {
  arrival.from == ray.comes_from() and arrival.strength == ray.strength and arrival.tick == now
}

// The goat remembers just the recent arrivals that it knew before, and the rays that it met on its
// way to `to`.
pub spec fn has_listened(before: Goat, to: Tile, memory: [Arrival], rays: [Ray], now: Int) -> Bool {
  (every arrival in memory {
    (before.memory.has(arrival) and now - arrival.tick < memory_ticks) or any ray in rays {
      is_met(ray, before.tile, to) and is_made_by(arrival, ray, now)
    }
  })
    and (every arrival in before.memory {
      if now - arrival.tick < memory_ticks { memory.has(arrival) }
    })
    and (every ray in rays {
      if is_met(ray, before.tile, to) {
        any arrival in memory { is_made_by(arrival, ray, now) }
      }
    })
}

pub fn Goat.listen(edit self, rays: [Ray], now: Size) {
  claim @name == old @name and @tile == old @tile
  claim has_listened(old self, @tile, @memory, rays, now)

  @memory.retain(arrival => now - arrival.tick < memory_ticks)
  for ray in rays {
    if ray.position.tile() == @tile { @hear(ray, now) }
  }
}

fn Goat.hear(edit self, ray: Ray, now: Size) {
  is_echo = ray.reflections > 0
  @memory.push(Arrival { from: ray.comes_from(), strength: ray.strength, is_echo, tick: now })
}

spec fn is_strongest(arrival: Arrival, memory: [Arrival]) -> Bool {
  every other in memory { other.strength <= arrival.strength }
}

// Returns the arrival that the goat is following: the strongest, or the latest of several.
pub fn Goat.lure(self) -> Arrival? {
  claim (result is none) == @memory.is_empty()
  claim if result is some(chosen) { @memory.has(chosen) and is_strongest(chosen, @memory) }

  @memory.max_by(arrival => (arrival.strength, arrival.tick))
}

// The goat took a step toward its strongest arrival, unless that way was barred or it had none.
pub spec fn has_followed(fjord: Fjord, from: Tile, to: Tile, memory: [Arrival]) -> Bool {
  if memory.is_empty() { return to == from }
  any arrival in memory {
    is_strongest(arrival, memory)
      and to == if fjord.can_walk(from, arrival.from) { from.toward(arrival.from) } else { from }
  }
}

// Takes a step, and hears the rays that it meets beyond the tile where it has just listened. They
// would be behind it by the next tick.
pub fn Goat.walk(edit self, fjord: Fjord, rays: [Ray], now: Size) {
  claim @name == old @name
  claim has_followed(fjord, old @tile, @tile, old @memory)

  // Whatever it hears, it never goes over an edge, or jumps across one.
  claim @tile == old @tile or fjord.at(@tile) is :ledge | :pen
  claim (@tile.x - old @tile.x).abs() <= 1 and (@tile.y - old @tile.y).abs() <= 1

  // It adds to its memory just what it meets, and so nothing if it stands.
  claim if @tile == old @tile { @memory == old @memory }
  claim every arrival in old @memory { @memory.has(arrival) }
  claim every arrival in @memory {
    (old @memory).has(arrival) or any ray in rays {
      is_met(ray, old @tile, @tile) and is_made_by(arrival, ray, now)
    }
  }

  claim every ray in rays {
    if is_met(ray, old @tile, @tile) and ray.position.tile() != old @tile {
      any arrival in @memory { is_made_by(arrival, ray, now) }
    }
  }

  way = @lure()?.from else return
  if not fjord.can_walk(@tile, way) { return }

  from = @tile
  @tile = from.toward(way)
  for ray in rays {
    if is_stepped_into(ray, from, way) { @hear(ray, now) }
  }
}

// A diagonal step goes through a corner, which an arc can cross with no ray on either tile.
fn is_stepped_into(ray: Ray, from: Tile, way: Compass) -> Bool {
  claim result == (is_met(ray, from, from.toward(way)) and ray.position.tile() != from)

  tile = ray.position.tile()
  tile == from.toward(way) or (tile != from and ray.is_near(edge_of(from, way)))
}
