// What a look shows. A copy of the evening is played on by the evening's own rules, so there's no
// second set of them that could disagree.
import ./evening { Call, Ending, Evening }
import ./goat { Goat, Name, Step }
import ./grid { Tile }

// The steps that a goat has yet to take, and where they leave it.
pub data Walk { name: Name, steps: List<Step>, finish: Tile }

// There's a walk for each goat, in the herd's order.
pub data Forecast { walks: List<Walk>, ending: Ending? }

// Returns what would follow from sending this call now and no other. One that can't be sent is the
// same as none.
pub fn Forecast.new(game: Evening, call: Call?) -> Forecast {
  var future = copy game
  if call is some(sent) { future.call(sent) }
  while future.ending() is none and not future.is_still() { future.tick() }

  walks = List.filled_by(game.herd.goats.size, i => {
    walk_between(game.herd.goats[i], future.herd.goats[i])
  })

  Forecast { walks, ending: future.ending() }
}

fn walk_between(before: Goat, after: Goat) -> Walk {
  Walk { name: before.name, steps: copy after.trail[before.trail.size..], finish: after.tile }
}
