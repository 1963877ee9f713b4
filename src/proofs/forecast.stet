// Shows that a look never lies, by following real play beside the ticks that a forecast played.
part of forecast

// All that can happen in play, short of another call or look.
pub type Event = tick | row(Compass) | turn(Turn)

// Leaves a look with the call that it showed, and plays on. Once there's nothing left to wait for,
// and however long after, the goats have done just what was shown.
pub fn is_borne_out(game: Evening, call: Call?, events: [Event]) -> ProofOnly<Bool> {
  claim result

  shown = Forecast(game, call)
  var real = after_call(game, call)
  for event in events {
    invariant is_on_course(real, shown.course)
    invariant if real.waiting is some(waiting) { waiting.pinned is not none }

    match event {
      :tick => real.tick()
      :row(way) => real.row(way)
      :turn(turn) => real.turn(turn)
    }
  }

  proof_only(
    if is_settled(real) {
      has_walks(game, real, shown.walks) and (shown.ending is none or real.ending() == shown.ending)
    }
  )
}

// Beyond the end of a course that has no ending, only the time changes.
spec fn is_on_course(real: Evening, course: [Evening]) -> Bool {
  end = course.last() else return false
  at = real.now - course[0].now
  if at < course.size { return at >= 0 and is_alike(real, course[at]) }
  end.ending() is none and real.is_still() and real.herd.goats == end.herd.goats
}

// These may differ in the boat and the aim.
spec fn is_alike(a: Evening, b: Evening) -> Bool {
  a.herd == b.herd
    and a.rays == b.rays
    and a.waiting == b.waiting
    and a.next_call_at == b.next_call_at
    and a.voice == b.voice
    and a.now == b.now
    and a.dark_at == b.dark_at
}
