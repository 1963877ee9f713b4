// All of a fjord's goats, and the count of those that are home.
import ./fjord { Fjord }
import ./goat { Arrival, Goat, has_followed, has_listened, has_met, has_traced, is_made_by }
import ./sound { Ray }

// Goats listen at every tick, and take a step once in this many.
const stride_ticks = 15

// `home` has positions in `goats`, in the order that they reached the pen.
pub type Herd {
  pub readonly fjord: Fjord,
  pub readonly goats: List<Goat>,
  pub readonly home: List<Size>,
}
  // No goat is ever in a ravine, the water or the rock.
  claim every goat in @goats { @fjord.at(goat.tile) is :ledge | :pen }
  // A goat that's in the pen is counted exactly once, and nothing else is counted.
  claim every i in 0..@goats.size {
    @home.count(counted => counted == i) == if @fjord.at(@goats[i].tile) is :pen { 1 } else { 0 }
  }
  claim every counted in @home { counted < @goats.size }
  claim @home.size == @goats.count(goat => @fjord.at(goat.tile) is :pen)

pub fn Herd.new(take fjord: Fjord, take goats: List<Goat>) -> Herd {
  require goats.all(goat => fjord.at(goat.tile) is :ledge)

  Herd { fjord, goats, home: [] }
}

pub fn Herd.is_all_home(self) -> Bool {
  claim result == every goat in @goats { @fjord.at(goat.tile) is :pen }

  @home.size == @goats.size
}

// Returns the goats that aren't home yet.
pub fn Herd.strays(self) -> List<Goat> { @goats.filter(goat => @fjord.at(goat.tile) is not :pen) }

// Whether any goat that's still out has a call in mind.
pub fn Herd.is_stirring(self) -> Bool {
  claim result == any goat in @goats {
    @fjord.at(goat.tile) is not :pen and not goat.memory.is_empty()
  }

  @strays().any(goat => goat.lure() is not none)
}

// What one tick does to a goat. One that's home stays as it is.
pub spec fn has_responded(fjord: Fjord, before: Goat, after: Goat, rays: [Ray], now: Int) -> Bool {
  opaque
  if fjord.at(before.tile) is :pen { return after == before }
  after.name == before.name
    and if now % stride_ticks == 0 {
      // It chose its step by what it had heard before it moved.
      any heard: List<Arrival> {
        has_listened(before, heard, rays, now)
          and has_followed(fjord, before.tile, after.tile, heard)
          and has_traced(before, after, heard)
          and has_met(before.tile, after.tile, heard, after.memory, rays, now)
      }
    } else {
      after.tile == before.tile
        and after.trail == before.trail
        and has_listened(before, after.memory, rays, now)
    }
}

pub fn Herd.advance(edit self, rays: [Ray], now: Size) {
  claim @fjord == old @fjord and @goats.size == old @goats.size
  claim every i in 0..@goats.size { has_responded(@fjord, (old @goats)[i], @goats[i], rays, now) }

  // A goat that no call has reached stays where it is.
  claim every i, goat in old @goats {
    if goat.memory.is_empty() and not rays.any(ray => ray.tile() == goat.tile) {
      @goats[i].tile == goat.tile
    }
  }

  // No ray shares a tile with a goat that's still out, and goes unheard.
  claim every goat in @goats {
    every ray in rays {
      if @fjord.at(goat.tile) is not :pen and ray.tile() == goat.tile {
        any arrival in goat.memory { is_made_by(arrival, ray, now) }
      }
    }
  }

  for index in 0..@goats.size {
    invariant every i in 0..index { has_responded(@fjord, (old @goats)[i], @goats[i], rays, now) }
    invariant every i in index..@goats.size { @goats[i] == (old @goats)[i] }

    @advance_goat(index, rays, now)
  }
}

fn Herd.advance_goat(edit self, index: Size, rays: [Ray], now: Size) {
  require index < @goats.size

  claim @fjord == old @fjord and @goats.size == old @goats.size
  claim has_responded(@fjord, (old @goats)[index], @goats[index], rays, now)
  claim every i in 0..@goats.size { i == index or @goats[i] == (old @goats)[i] }

  edit goat = @goats[index]
  if @fjord.at(goat.tile) is :pen { return }

  goat.listen(rays, now)
  if now % stride_ticks == 0 { goat.walk(@fjord, rays, now) }
  if @fjord.at(goat.tile) is :pen { @home.push(index) }
}
