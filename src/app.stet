// Which evening is being played, and whether it's running. This module knows nothing about the
// terminal.
import ./evening { Call, Evening, Level }
import ./forecast { after_call }
import ./levels

// A look holds the call that it's showing, if any.
pub type Stage = choosing | playing | paused | looking(Call?)

// While the player is choosing, `game` is the selected evening, which hasn't begun.
pub data App {
  stage: Stage,
  level_index: Size,
  game: Evening,
  // The question is asked over play or a look, which waits as it was.
  is_asking_to_quit: Bool = false,
  // This evening's tally has been up for long enough that Enter may dismiss it.
  has_seen_tally: Bool = false,
}

pub fn App.new() -> App {
  App { stage: :choosing, level_index: 0, game: Evening.new(levels.all[0]) }
}

pub fn App.level(self) -> Level { levels.all[@level_index] }

// Whether the player is playing or looking, and so has an evening to lose.
pub fn App.is_under_way(self) -> Bool {
  @stage is :looking(_) or (@stage is :playing and @game.ending() is none)
}

pub fn App.choose(edit self, level_index: Size) {
  self = App { stage: :choosing, level_index, game: Evening.new(levels.all[level_index]) }
}

pub fn App.start(edit self) {
  @game = Evening.new(@level())
  @stage = :playing
  @has_seen_tally = false
}

pub fn App.open_look(edit self) {
  // A look is open just if it was paid for.
  claim if (old @game).can_look() {
    @stage == :looking(:shout) and @game.looks == old @game.looks + 1
  } else {
    self == old self
  }

  // It costs nothing but the light.
  claim @game.herd == old @game.herd and @game.now == old @game.now
  claim @game.voice == old @game.voice and @game.rays == old @game.rays

  if not @game.can_look() { return }
  @game.look()
  @stage = :looking(:shout)
}

// Play goes on from the very evening that a forecast of this call starts from.
pub fn App.close_look(edit self, call: Call?) {
  claim @game == after_call(old @game, call) and @stage is :playing

  @game = after_call(@game, call)
  @stage = :playing
}

pub fn App.is_last_evening(self) -> Bool { @level_index == levels.all.size - 1 }

// After the last one, the player gets the menu.
pub fn App.next_evening(edit self) {
  if @is_last_evening() { return @choose(0) }
  @level_index += 1
  @start()
}
