// What each key does on each screen, and how the screen lists those keys. A screen's timer is here
// too, so the evening's runs only in play.
import extra/term_ui as ui
import extra/tui { Key }
import ./app { App, Tally }
import ./evening { ticks_per_second }
import ./grid { Compass }

// The tally ignores Enter for this long.
const time_to_see_tally = 1s

const rowing_keys: List<(Key, Compass)> = [
  (:up, :north),
  (:right, :east),
  (:down, :south),
  (:left, :west),
]

// Each key's name, and what it does.
pub type Legend = List<(Text, Text)>

pub const menu_legend: Legend = [("↑↓", "choose an evening"), ("enter", "push off"), ("q", "quit")]

// The menu's list takes the arrows itself.
pub fn at_menu(edit app: App) {
  if ui.is_pressed(:enter) { app.start() }
  quit_at_q()
}

pub const play_legend: Legend = [
  ("←↑↓→", "row"),
  ("a d", "aim"),
  ("l", "look"),
  ("space", "shout"),
  ("s", "murmur"),
  ("p", "pause/restart/menu"),
  ("q", "quit"),
]

pub fn in_play(edit app: App) {
  if ui.is_pressed(:char('q')) { return app.ask_to_quit() }
  if ui.is_pressed(:char('p')) { app.pause() }
  if ui.every("tick", 1s / ticks_per_second) { app.tick() }
  for (key, way) in rowing_keys {
    if ui.is_pressed(key) { app.row(way) }
  }

  aim(edit app)
  if ui.is_pressed(:char(' ')) { app.press(:shout) }
  if ui.is_pressed(:char('s')) { app.press(:murmur) }
  if ui.is_pressed(:char('l')) { app.open_look() }
}

pub const pause_legend: Legend = [
  ("Paused.", ""),
  ("p", "go on"),
  ("r", "restart"),
  ("m", "menu"),
  ("q", "quit"),
]

pub fn in_pause(edit app: App) {
  if ui.is_pressed(:char('p')) { app.go_on() }
  leave_evening(edit app)
}

pub const look_legend: Legend = [
  ("space", "shout"),
  ("s", "murmur"),
  ("n", "no call"),
  ("a d", "aim"),
  ("enter", "send"),
  ("esc", "go on"),
  ("q", "quit"),
]

pub fn in_look(edit app: App) {
  if ui.is_pressed(:char('q')) { return app.ask_to_quit() }
  if ui.is_pressed(:char(' ')) { app.show_call(:shout) }
  if ui.is_pressed(:char('s')) { app.show_call(:murmur) }
  if ui.is_pressed(:char('n')) { app.show_call(none) }
  aim(edit app)
  if ui.is_pressed(:enter) { app.send_shown_call() }
  if is_escape_pressed() { app.go_on() }
}

pub const question_legend: Legend = [("y", "quit"), ("n esc", "go back")]

pub fn at_question(edit app: App) {
  if ui.is_pressed(:char('y')) { ui.quit() }
  if ui.is_pressed(:char('n')) or is_escape_pressed() { app.take_back_quit() }
}

pub fn tally_legend(app: App) -> Legend {
  next = if app.is_last_evening() { "finish" } else { "next evening" }
  [("enter", next), ("r", "again"), ("m", "menu"), ("q", "quit")]
}

// The tally appears by itself, so it ignores the keys for rowing and calling, which may still be
// held. So may Enter, which sends a look's call.
pub fn at_tally(edit app: App, tally: Tally) {
  if ui.after("first second", time_to_see_tally) { app.let_tally_take_enter() }
  if tally.takes_enter and ui.is_pressed(:enter) { app.next_evening() }
  leave_evening(edit app)
}

// This is the only key while the terminal is too small.
pub fn quit_at_q() {
  if ui.is_pressed(:char('q')) { ui.quit() }
}

fn leave_evening(edit app: App) {
  if ui.is_pressed(:char('r')) { app.start() }
  if ui.is_pressed(:char('m')) { app.choose(app.level_index) }
  quit_at_q()
}

fn aim(edit app: App) {
  if ui.is_pressed(:char('a')) { app.turn(:left) }
  if ui.is_pressed(:char('d')) { app.turn(:right) }
}

// An arrow begins with Escape and [ or O, so those pairs still arrive as one key with Alt. Neither
// second key does anything in this game.
fn is_escape_pressed() -> Bool {
  ui.is_pressed(:escape)
    or ui.is_pressed(:char('['), mods: :alt)
    or ui.is_pressed(:char('O'), mods: :alt)
}
