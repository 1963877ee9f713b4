// What a look shows. A copy of the evening is played on by the evening's own rules, so there's no
// second set of them that could disagree.
part proofs/forecast

import ./evening { Call, Ending, Evening, Turn, is_next }
import ./goat { Goat, Name, Step }
import ./grid { Compass, Tile }

// The steps that a goat has yet to take, and where they leave it.
pub data Walk { name: Name, steps: List<Step>, finish: Tile }

// There's a walk for each goat, in the herd's order. `course` is the evening at each tick ahead.
pub data Forecast { walks: List<Walk>, ending: Ending?, course: ProofOnly<List<Evening>> }

// The evening is over, or no call is waiting or in the air and no stray remembers one.
spec fn is_settled(game: Evening) -> Bool { game.ending() is not none or game.is_still() }

// Each evening but the first is a tick after the one before, which hadn't settled.
spec fn is_course(course: [Evening]) -> Bool {
  every i in 1..course.size {
    not is_settled(course[i - 1])
      and is_next(course[i - 1], course[i])
      and course[i].now == course[0].now + i
  }
}

// These are all the steps that each goat took between the two moments.
spec fn has_walks(before: Evening, after: Evening, walks: [Walk]) -> Bool {
  walks.size == before.herd.goats.size
    and walks.size == after.herd.goats.size
    and every i, walk in walks {
      walk.name == before.herd.goats[i].name
        and after.herd.goats[i].trail == before.herd.goats[i].trail + walk.steps
        and after.herd.goats[i].tile == walk.finish
    }
}

// Returns what would follow from sending this call now and asking for no other. One that can't be
// sent is the same as none.
pub fn Forecast.new(game: Evening, call: Call?) -> Forecast {
  // It runs until the evening first settles, and shows what has happened by then.
  claim result.course.first() == some(after_call(game, call)) and is_course(result.course)
  claim result.course.last() is some(end)
    and is_settled(end)
    and has_walks(game, end, result.walks)
    and result.ending == end.ending()

  var future = after_call(game, call)
  spec var course: List<Evening> = [future]
  while future.ending() is none and not future.is_still() {
    invariant course.first() == some(after_call(game, call)) and course.last() == some(future)
    invariant is_course(course)

    future.tick()
    spec course = course + [future]
  }

  walks = List.filled_by(game.herd.goats.size, i => {
    walk_between(game.herd.goats[i], future.herd.goats[i])
  })

  Forecast { walks, ending: future.ending(), course: proof_only(course) }
}

// A waiting call is pinned, or rowing and aiming could change what follows.
pub fn after_call(take game: Evening, call: Call?) -> Evening {
  if call is some(sent) { game.call(sent) }
  game.pin_waiting_call()
  game
}

fn walk_between(before: Goat, after: Goat) -> Walk {
  Walk { name: before.name, steps: copy after.trail[before.trail.size..], finish: after.tile }
}
