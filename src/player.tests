// Helpers for tests that press keys and read the screen. A Session runs the view with no terminal.
import extra/term_ui as ui
import extra/tui
import ./app { App }
import ./view

pub const up = "\x1b[A"
pub const down = "\x1b[B"
pub const right = "\x1b[C"
pub const left = "\x1b[D"
pub const escape = "\x1b"

pub data Player { app: App, session: ui.Session }

// Where a test begins

pub fn Player.at_menu() -> Player {
  var player = Player { app: App.new(), session: ui.Session.new((80, 24)) }
  _ = player.screen()
  player
}

// This one has just begun an evening, which is Home Water by default.
pub fn Player.new(level_index: Size = 0) -> Player {
  var player = Player.at_menu()
  player.press("{down.repeat(level_index)}\r")
  player
}

// This one has sent nine shouts due south, and has 3 voice left.
pub fn Player.hoarse() -> Player {
  var player = Player.new()
  player.press("d".repeat(12))
  for _ in 0..9 { player.press(" ", 15) }
  player
}

// This one shouted at the very start, typed these keys at 0.4 seconds, and is now at 0.48. So after
// Space or s, a call is waiting.
pub fn Player.after_shout_and(keys: Str) -> Player {
  var player = Player.new()
  player.press(" ", 10)
  player.press(keys, 2)
  player
}

// Keys and time

// Types the keys, and then waits for this many ticks.
pub fn Player.press(edit self, keys: Str, ticks: Int = 0) {
  @session.send_keys(keys, uses_alt: false)
  @wait(ticks)
}

// Lets this many ticks' worth of time pass on the terminal, whether or not the evening is running.
pub fn Player.wait(edit self, ticks: Int) {
  _ = @screen()
  for _ in 0..ticks {
    @session.advance(40ms)
    _ = @screen()
  }
}

// Plays on to this tick of the evening. It's quicker than waiting, since it draws only the last.
pub fn Player.skip_to(edit self, tick: Int) {
  for _ in @app.game.now..tick { @app.tick() }
  _ = @screen()
}

pub fn Player.skip_to_tally(edit self) {
  @skip_to(@app.game.dark_at)
  expect @is_at_tally()
}

// What the player sees

pub fn Player.screen(edit self) -> Text {
  frame = @session.render((edit provider) => with ui.View = edit provider {
    view.show(edit @app, :true_color)
  })

  frame.text()
}

// The column and the line where the screen first has this text.
pub fn Player.place_of(edit self, text: Str) -> (Int, Int)? {
  for y, line in @screen().lines() {
    if line.cut_text(text) is (before, some(_)) { return (tui.display_width(before), y) }
  }

  none
}

pub fn Player.top_line(edit self) -> Text { "{@screen().lines()[0]}" }

pub fn Player.last_lines(edit self, count: Size) -> List<Text> {
  @screen().lines().last_items(count).map(line => "{line.trim()}")
}

// The line above the keys, which has the hint, a waiting call or a look's call.
pub fn Player.message(edit self) -> Text { @last_lines(2)[0] }

// The line of goats, with single spaces, and the message below it.
pub fn Player.goats_and_message(edit self) -> List<Text> {
  @last_lines(3)[..2].map(line => line.words().list().join(" "))
}

pub fn Player.is_at_menu(edit self) -> Bool { @screen().contains("choose an evening") }

pub fn Player.is_at_tally(edit self) -> Bool { @screen().contains("The evening's tally") }

pub fn Player.is_asked_to_quit(edit self) -> Bool { @screen().contains("Quit the game?") }

pub fn Player.goat_tile(self, index: Size) -> (Int, Int) {
  tile = @app.game.herd.goats[index].tile
  (tile.x, tile.y)
}
