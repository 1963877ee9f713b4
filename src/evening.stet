// One evening's play: the boat, the voice, the calls that are in the air, and the coming dusk.
import ./fjord { Fjord, find_mark }
import ./goat { Goat, Name, memory_ticks }
import ./grid { Compass, Tile }
import ./herd { Herd, has_responded }
import ./sound { Bearing, Ray, Strength, is_aloft }

pub const ticks_per_second = 25

const stroke_ticks = 3

// A pause between calls, so that a key that's held down doesn't use up the voice at once.
const breath_ticks = 15

// A press this soon after a call is ignored, so that a double tap costs nothing.
const double_tap_ticks = 5

const turn_degrees = 15

// The light that a look costs.
const look_ticks = 5 * ticks_per_second

pub data Level { title: Text, hint: Text, voice: Size, daylight_seconds: Size, map: Text }

pub table Call | cost: Size | strength: Strength | title: Str {
  shout        | 3          | 120                | "Shout"
  murmur       | 1          | 50                 | "Murmur"
}

// Where a call goes from, and which way.
pub data Stance { boat: Tile, aim: Bearing }

// A call that was asked for early. It follows the boat and the aim, unless a look has pinned them.
pub data Waiting { call: Call, pinned: Stance? = none }

pub type Turn = left | right

pub type Refusal = not_enough_voice | too_soon

pub type Ending = all_home | dark | voiceless

pub type Evening {
  pub readonly herd: Herd,
  pub readonly boat: Tile,
  pub readonly aim: Bearing = 0,
  pub readonly rays: List<Ray> = [],
  pub readonly calls: List<Call> = [],
  pub readonly waiting: Waiting? = none,
  pub readonly voice: Size,
  pub readonly full_voice: Size,
  pub readonly looks: Size = 0,
  // The ticks of light that the evening began with.
  pub readonly full_light: Size,
  // These count ticks since the evening began.
  pub readonly now: Size = 0,
  pub readonly dark_at: Size,
  next_stroke_at: Size = 0,
  pub readonly next_call_at: Size = 0,
  wanted_stroke: Compass? = none,
}
  // Voice goes only on calls that were sent.
  claim @voice + @calls.sum(call => call.cost) == @full_voice
  // Only looks bring the dark forward, by five seconds each, and never into the past.
  claim @dark_at + @looks * 5 * ticks_per_second == @full_light and @now <= @dark_at
  claim @herd.fjord.at(@boat) is :water
  // No ray is ever in the rock, and so by Ray.advanced's claim, none gets through it.
  claim every ray in @rays { is_aloft(@herd.fjord, ray) }
  // Until the first call, there's nothing to hear or to remember.
  claim if @calls.is_empty() {
    @rays.is_empty() and every goat in @herd.goats { goat.memory.is_empty() }
  }
  // A call waits only for breath, and only while there's voice for it and an evening to send it in.
  claim if @waiting is some(waiting) {
    @now < @next_call_at and waiting.call.cost <= @voice and not is_cut_off(@herd, @now, @dark_at)
  }
  claim if @waiting?.pinned is some(stance) { @herd.fjord.at(stance.boat) is :water }
  claim if @calls.is_empty() { @next_call_at == 0 }
  // Nothing tops up the voice, takes back a call, puts off the dark or moves the land.
  claim every method {
    @full_voice == old @full_voice
      and (old @calls).is_prefix_of(@calls)
      and @full_light == old @full_light
      and @dark_at <= old @dark_at
      and @herd.fjord == old @herd.fjord
  }
  // Goats and time move only in a tick, and rays only there and in a call.
  claim every method except [tick, advance] { @herd == old @herd and @now == old @now }
  claim every method except [tick, advance, press, call, call_from] { @rays == old @rays }
  claim every method except [tick, press, call, call_from] {
    @calls == old @calls
      and @next_call_at == old @next_call_at
      and @waiting?.call == old @waiting?.call
  }
  claim every method except [look] { @dark_at == old @dark_at }
  // Nothing else stops a waiting call from following the boat and the aim.
  claim every method except [pin_waiting_call] {
    @waiting?.pinned is none or @waiting == old @waiting
  }
  // Two calls are never less than 0.6 seconds apart. Each sets the earliest time for the next.
  claim every method {
    if @calls == old @calls {
      @next_call_at == old @next_call_at
    } else {
      @calls.size == old @calls.size + 1
        and @now >= old @next_call_at
        and 10 * (@next_call_at - @now) == 6 * ticks_per_second
    }
  }
  // One press sends one call at most, and nothing else adds to those that are sent or waiting.
  claim every method { asked_for(self) <= asked_for(old self) + 1 }
  claim every method except [press, call, call_from] { asked_for(self) <= asked_for(old self) }

spec fn asked_for(game: Evening) -> Int {
  game.calls.size + if game.waiting is none { 0 } else { 1 }
}

// Every goat is home or night has fallen, whatever voice is left.
spec fn is_cut_off(herd: Herd, now: Int, dark_at: Int) -> Bool {
  herd.is_all_home() or now >= dark_at
}

// The goats' claims count in ticks.
claim memory_ticks == 3 * ticks_per_second

pub fn Evening.new(level: Level) -> Evening {
  claim result.voice == level.voice and result.rays.is_empty() and result.waiting is none
  claim result.calls.is_empty() and result.now == 0 and result.herd.home.is_empty()
  claim result.looks == 0 and result.light() == level.daylight_seconds * ticks_per_second

  goats = Name.all.filter_map(name => {
    find_mark(level.map, name.initial).map(tile => Goat.new(name, tile))
  })

  herd = Herd.new(Fjord.new(level.map), goats)
  boat = find_mark(level.map, '@') else panic("every map has a boat")
  if herd.fjord.at(boat) is not :water { panic("a boat's mark stands for water") }

  full_light = level.daylight_seconds * ticks_per_second
  Evening {
    herd,
    boat,
    voice: level.voice,
    full_voice: level.voice,
    full_light,
    dark_at: full_light,
  }
}

// Returns the ticks of light that are left.
pub fn Evening.light(self) -> Int { @dark_at - @now }

// Returns none while there's still something to play for. The last call gets to do its work.
pub fn Evening.ending(self) -> Ending? {
  spec is_won = every goat in @herd.goats { @herd.fjord.at(goat.tile) is :pen }
  claim (result is some(:all_home)) == is_won
  claim (result is some(:dark)) == (not is_won and @now >= @dark_at)

  // While there's light, it's lost only if nothing could move a goat again.
  claim (result is some(:voiceless))
    == (not is_won
      and @now < @dark_at
      and @voice == 0
      and @rays.is_empty()
      and every goat in @herd.goats { @herd.fjord.at(goat.tile) is :pen or goat.memory.is_empty() })

  if @herd.is_all_home() { return :all_home }
  if @now >= @dark_at { return :dark }
  if @voice == 0 and @is_still() { return :voiceless }
  none
}

// Whether no call is waiting or in the air, and no stray remembers one.
pub fn Evening.is_still(self) -> Bool {
  @waiting is none and @rays.is_empty() and not @herd.is_stirring()
}

// The stroke is taken as soon as the oars are ready.
pub fn Evening.row(edit self, way: Compass) { @wanted_stroke = way }

// Returns the stroke that's wanted, if the oars are ready for it by this tick.
fn Evening.stroke_due_by(self, tick: Int) -> Compass? {
  if @next_stroke_at <= tick { @wanted_stroke } else { none }
}

// Returns where the boat is by this tick, if no other stroke is asked for. Both a tick and a look
// go by this, so a look can't be wrong about where a waiting call would go from.
fn Evening.boat_at(self, tick: Int) -> Tile {
  way = @stroke_due_by(tick) else return @boat
  if @herd.fjord.at(@boat.toward(way)) is :water { @boat.toward(way) } else { @boat }
}

fn Evening.take_due_stroke(edit self) {
  if @stroke_due_by(@now) is none { return }
  @boat = @boat_at(@now)
  @wanted_stroke = none
  @next_stroke_at = @now + stroke_ticks
}

pub fn Evening.turn(edit self, turn: Turn) {
  @aim = (@aim + if turn is :right { turn_degrees } else { -turn_degrees }).floor_mod(360)
}

// Returns why this call can't be sent now, in an evening that hasn't ended.
pub fn Evening.refusal(self, call: Call) -> Refusal? {
  if @voice < call.cost { return :not_enough_voice }
  if @now < @next_call_at { return :too_soon }
  none
}

pub fn Evening.can_call(self, call: Call) -> Bool { @ending() is none and @refusal(call) is none }

// Sends the call now or not at all. Enter in a look does this, since the look showed it going now.
pub fn Evening.call(edit self, call: Call) {
  claim if (old self).can_call(call) {
    @calls == old @calls + [call] and @rays == old @rays + sound.arc(@boat, @aim, call.strength)
  } else {
    self == old self
  }

  if @can_call(call) { @call_from(call, @stance()) }
}

fn Evening.stance(self) -> Stance { Stance { boat: @boat, aim: @aim } }

fn Evening.call_from(edit self, call: Call, from: Stance) {
  proved require @can_call(call) and @herd.fjord.at(from.boat) is :water

  @voice -= call.cost
  @calls.push(call)
  @rays.append(sound.arc(from.boat, from.aim, call.strength))
  @next_call_at = @now + breath_ticks
}

// The next call may go 600 ms after the last. Before the first call, this is 600 or more.
spec fn ms_since_last_call(game: Evening) -> Int {
  600 - (game.next_call_at - game.now) * 1000 / ticks_per_second
}

// Space and s do this in play. Unlike `call`, it lets a call wait if it's only a moment early.
pub fn Evening.press(edit self, call: Call) {
  spec before = old self
  spec since_call = ms_since_last_call(before)
  claim if before.ending() is not none or before.voice < call.cost or since_call < 200 {
    self == before
  } else if since_call < 600 {
    self == Evening { ..before, waiting: Waiting { call, pinned: none } }
  } else {
    @calls == before.calls + [call] and @rays == before.rays + sound.arc(@boat, @aim, call.strength)
  }

  if @ending() is not none { return }
  last_call_at = @next_call_at - breath_ticks
  match @refusal(call) {
    none => @call(call)
    some(:too_soon) if @now - last_call_at >= double_tap_ticks => @waiting = Waiting { call }
    else => {}
  }
}

// Pins a waiting call to the place and the aim that it would have if no more keys were pressed, so
// that a look can promise it.
pub fn Evening.pin_waiting_call(edit self) {
  waiting = @waiting else return
  @waiting = Waiting { ..waiting, pinned: Stance { boat: @boat_at(@next_call_at), aim: @aim } }
}

pub fn Evening.can_look(self) -> Bool {
  claim result == (@ending() is none and @dark_at - @now > 5 * ticks_per_second)

  @ending() is none and @light() > look_ticks
}

// Pays for a look. It brings the dark forward and leaves `now` alone, since the goats' strides and
// memories count by that. It ends what an earlier look promised about a waiting call.
pub fn Evening.look(edit self) {
  claim if (old self).can_look() {
    self == Evening {
      ..old self,
      dark_at: old @dark_at - look_ticks,
      looks: old @looks + 1,
      waiting: (old @waiting).map(waiting => Waiting { call: waiting.call }),
    }
  } else {
    self == old self
  }

  // Paying never ends the evening.
  claim @ending() == (old self).ending()

  if not @can_look() { return }
  @dark_at -= look_ticks
  @looks += 1
  if edit @waiting is some(waiting) { waiting.pinned = none }
}

// All that a tick does to the calls and the goats. The boat and the aim have no part in it, except
// where a waiting call that isn't pinned goes from.
pub spec fn is_next(before: Evening, after: Evening) -> Bool {
  flown = before.rays.filter_map(ray => ray.advanced(before.herd.fjord))
  waiting = if is_cut_off(after.herd, after.now, after.dark_at) { none } else { before.waiting }
  after.now == before.now + 1
    and after.dark_at == before.dark_at
    and after.herd == herd_after(before.herd, flown, after.now)
    and if waiting is some(due) and after.now == before.next_call_at {
      from = due.pinned else Stance { boat: after.boat, aim: after.aim }
      after.waiting is none
        and after.rays == flown + sound.arc(from.boat, from.aim, due.call.strength)
        and after.calls == before.calls + [due.call]
        and after.voice == before.voice - due.call.cost
        and after.next_call_at == after.now + breath_ticks
    } else {
      after.waiting == waiting
        and after.rays == flown
        and after.calls == before.calls
        and after.voice == before.voice
        and after.next_call_at == before.next_call_at
    }
}

// Herd.advance, in a form that a claim can call.
fn herd_after(take herd: Herd, rays: [Ray], now: Size) -> Herd {
  herd.advance(rays, now)
  herd
}

// A waiting call goes last, just as if its key were pressed once the tick was over.
pub fn Evening.tick(edit self) {
  claim @herd.goats.size == old @herd.goats.size

  // The tally doesn't change once the evening is over.
  claim if (old self).ending() is not none { self == old self } else { is_next(old self, self) }

  // No step is ever taken off a trail, and once all is still, it stays so.
  claim every i, goat in old @herd.goats { goat.trail.is_prefix_of(@herd.goats[i].trail) }
  claim if (old self).is_still() { @is_still() and @herd.goats == old @herd.goats }

  if @ending() is not none { return }

  // Evening's claims let a call wait only until it's due or the evening ends, and they have to hold
  // whenever a method is called. So the call is set aside until it's known whether it still waits.
  set_aside = @waiting.take()
  @advance()
  @take_due_stroke()

  waiting = set_aside else return
  if @ending() is not none { return }
  if @now < @next_call_at {
    @waiting = waiting
  } else {
    @call_from(waiting.call, waiting.pinned else @stance())
  }
}

// Moves the time, the rays and the goats on by a tick.
fn Evening.advance(edit self) {
  proved require @waiting is none and @ending() is none

  // The goats respond to the calls where those now are.
  claim every i, goat in @herd.goats {
    has_responded(@herd.fjord, (old @herd).goats[i], goat, @rays, @now)
  }

  @now += 1
  @rays = @rays.filter_map(ray => ray.advanced(@herd.fjord))
  @herd.advance(@rays, @now)
}
