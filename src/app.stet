// Which screen is up, and every change from one to another. This module knows nothing about the
// terminal.
import ./evening { Call, Ending, Evening, Level, Turn }
import ./forecast { after_call }
import ./grid { Compass }
import ./levels

// `call` is the one that the look is showing, if any.
pub data Look { call: Call? }

pub data Tally { ending: Ending, takes_enter: Bool = false }

// There's one case for each screen.
pub type Stage =
  | choosing
  | playing
  | paused
  | looking(Look)
  // The question is asked over this look, or else over play, which waits as it was.
  | asking_to_quit(Look?)
  | tally(Tally)

// While the player is choosing, `game` is the selected evening, which hasn't begun.
pub type App {
  pub readonly stage: Stage,
  pub readonly level_index: Size,
  pub readonly game: Evening,
}
  // Once an evening has begun, its tally is up just if it has ended.
  claim match @stage {
    :choosing => true
    :tally(tally) => @game.ending() == some(tally.ending)
    else => @game.ending() is none
  }
  // Within an evening, only a tick or opening a look can affect the goats, the time or the light.
  claim every method except [choose, start, next_evening, tick, open_look] {
    @game.herd == old @game.herd
      and @game.now == old @game.now
      and @game.dark_at == old @game.dark_at
  }
  // The question never comes up by itself.
  claim every method except [ask_to_quit] {
    @stage is not :asking_to_quit(_) or @stage == old @stage
  }

pub fn App.new() -> App {
  App { stage: :choosing, level_index: 0, game: Evening.new(levels.all[0]) }
}

pub fn App.level(self) -> Level { levels.all[@level_index] }

pub fn App.is_last_evening(self) -> Bool { @level_index == levels.all.size - 1 }

// Opens the menu, with this evening chosen.
pub fn App.choose(edit self, level_index: Size) {
  self = App { stage: :choosing, level_index, game: Evening.new(levels.all[level_index]) }
}

pub fn App.start(edit self) {
  @game = Evening.new(@level())
  @stage = play_or_tally(@game)
}

// After the last one, the player gets the menu.
pub fn App.next_evening(edit self) {
  if @is_last_evening() { return @choose(0) }
  @level_index += 1
  @start()
}

fn play_or_tally(game: Evening) -> Stage {
  if game.ending() is some(ending) { :tally(Tally { ending }) } else { :playing }
}

// Time passes only in play.
pub fn App.tick(edit self) {
  if @stage is not :playing { return }
  @game.tick()
  @stage = play_or_tally(@game)
}

pub fn App.row(edit self, way: Compass) { @game.row(way) }

pub fn App.turn(edit self, turn: Turn) { @game.turn(turn) }

pub fn App.press(edit self, call: Call) { @game.press(call) }

pub fn App.pause(edit self) {
  if @stage is :playing { @stage = :paused }
}

// Goes back to play from a pause, or from a look without its call.
pub fn App.go_on(edit self) {
  if @stage is :paused | :looking(_) { @stage = :playing }
}

pub fn App.open_look(edit self) {
  // A look is open just if it was paid for.
  claim if (old @game).can_look() {
    @stage == :looking(Look { call: :shout }) and @game.looks == old @game.looks + 1
  } else {
    self == old self
  }

  // It costs nothing but the light.
  claim @game.herd == old @game.herd and @game.now == old @game.now
  claim @game.voice == old @game.voice and @game.rays == old @game.rays

  if not @game.can_look() { return }
  @game.look()
  @stage = :looking(Look { call: :shout })
}

pub fn App.show_call(edit self, call: Call?) {
  if @stage is :looking(_) { @stage = :looking(Look { call }) }
}

// Play goes on from the very evening that the look's forecast starts from.
pub fn App.send_shown_call(edit self) {
  claim if old @stage is :looking(look) {
    @game == after_call(old @game, look.call) and @stage is :playing
  } else {
    self == old self
  }

  :looking(look) = @stage else return
  @game = after_call(@game, look.call)
  @stage = :playing
}

pub fn App.ask_to_quit(edit self) {
  match @stage {
    :playing => @stage = :asking_to_quit(none)
    :looking(look) => @stage = :asking_to_quit(look)
    else => {}
  }
}

pub fn App.take_back_quit(edit self) {
  match @stage {
    :asking_to_quit(none) => @stage = :playing
    :asking_to_quit(some(look)) => @stage = :looking(look)
    else => {}
  }
}

pub fn App.let_tally_take_enter(edit self) {
  if @stage is :tally(tally) { @stage = :tally(Tally { ..tally, takes_enter: true }) }
}
