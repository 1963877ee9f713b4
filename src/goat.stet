// What a goat hears, what it remembers, and where that makes it walk.
import ./fjord { Fjord }
import ./grid { Compass, Tile }
import ./sound { Ray, Strength }

pub const memory_ticks = 75

pub table Name | initial: Char | title: Str {
  astrid       | 'A'           | "Astrid"
  bruse        | 'B'           | "Bruse"
  clover       | 'C'           | "Clover"
  dagny        | 'D'           | "Dagny"
  eira         | 'E'           | "Eira"
}

pub data Arrival { from: Compass, strength: Strength, is_echo: Bool, tick: Size }

// `memory` has the oldest arrival first.
pub type Goat {
  pub readonly name: Name,
  pub readonly tile: Tile,
  pub readonly memory: List<Arrival>,
}

pub fn Goat.new(name: Name, tile: Tile) -> Goat {
  claim result.tile == tile and result.memory.is_empty()

  Goat { name, tile, memory: [] }
}

spec fn is_made_by(arrival: Arrival, ray: Ray, tile: Tile, now: Int) -> Bool {
  ray.position.tile() == tile
    and arrival.from == ray.comes_from()
    and arrival.strength == ray.strength
    and arrival.tick == now
}

// The goat remembers just the recent arrivals that it knew before, and the rays that are on its
// tile.
pub spec fn has_listened(before: Goat, memory: [Arrival], rays: [Ray], now: Int) -> Bool {
  (every arrival in memory {
    (before.memory.has(arrival) and now - arrival.tick < memory_ticks)
      or any ray in rays { is_made_by(arrival, ray, before.tile, now) }
  })
    and (every arrival in before.memory {
      if now - arrival.tick < memory_ticks { memory.has(arrival) }
    })
    and (every ray in rays {
      if ray.position.tile() == before.tile {
        any arrival in memory { is_made_by(arrival, ray, before.tile, now) }
      }
    })
}

pub fn Goat.listen(edit self, rays: [Ray], now: Size) {
  claim @name == old @name and @tile == old @tile
  claim has_listened(old self, @memory, rays, now)

  @memory.retain(arrival => now - arrival.tick < memory_ticks)
  for ray in rays {
    if ray.position.tile() == @tile {
      is_echo = ray.reflections > 0
      @memory.push(Arrival { from: ray.comes_from(), strength: ray.strength, is_echo, tick: now })
    }
  }
}

spec fn is_strongest(arrival: Arrival, memory: [Arrival]) -> Bool {
  every other in memory { other.strength <= arrival.strength }
}

// Returns the arrival that the goat is following: the strongest, or the latest of several.
pub fn Goat.lure(self) -> Arrival? {
  claim (result is none) == @memory.is_empty()
  claim if result is some(chosen) { @memory.has(chosen) and is_strongest(chosen, @memory) }

  @memory.max_by(arrival => (arrival.strength, arrival.tick))
}

// The goat took a step toward its strongest arrival, unless that way was barred or it had none.
pub spec fn has_followed(fjord: Fjord, from: Tile, to: Tile, memory: [Arrival]) -> Bool {
  if memory.is_empty() { return to == from }
  any arrival in memory {
    is_strongest(arrival, memory)
      and to == if fjord.can_walk(from, arrival.from) { from.toward(arrival.from) } else { from }
  }
}

pub fn Goat.walk(edit self, fjord: Fjord) {
  claim @name == old @name and @memory == old @memory
  claim has_followed(fjord, old @tile, @tile, @memory)

  // Whatever it hears, it never goes over an edge, or jumps across one.
  claim @tile == old @tile or fjord.at(@tile) is :ledge | :pen
  claim (@tile.x - old @tile.x).abs() <= 1 and (@tile.y - old @tile.y).abs() <= 1

  if @lure() is some(arrival) and fjord.can_walk(@tile, arrival.from) {
    @tile = @tile.toward(arrival.from)
  }
}
