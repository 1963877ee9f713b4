// When q asks, and when it quits at once. main.tests has Ctrl-C, Ctrl-Z and signals.
import ./player { Player, down, escape, left, right, up }

// Each key that sends one byte, apart from Ctrl-C, and the arrows.
fn all_keys() -> List<Text> {
  bytes = List.filled_by(128, byte => u8(byte)).filter(byte => byte != 3)
  bytes.map(byte => "{Char(byte)}") + [up, down, left, right]
}

// A key for play or a look, and the ticks that pass after it.
type KeyPress = (u8, u8)

// These keep the player in play or in a look, since they're too few to end the evening.
fn Player.play_and_look(edit self, presses: [KeyPress]) {
  keys = [up, left, "a", "d", " ", " ", "s", "l", "l", "n", "\r", escape]
  for (key, ticks) in presses.first_items(8) { @press(keys[key % keys.size], ticks % 8) }
}

test "q quits from the menu and from a pause" {
  var player = Player.at_menu()
  player.press(each("", "\rp"))
  expect not player.session.has_quit()
  player.press("q")
  expect player.session.has_quit()
}

test "no single key but Ctrl-C ends the program during play or a look" {
  var player = Player.after_shout_and(" ")
  player.press(each("", "l", "qn", "lqn"))
  player.press(each(all_keys()))
  expect not player.session.has_quit()
}

test "q stops time and asks, other keys do nothing, and n goes on with the call still waiting" {
  var player = Player.after_shout_and(" ")
  player.press("q")
  asking = player.screen()
  expect asking.contains("Quit the game?") and asking.contains("y quit  n esc go back")
  expect asking.contains(" 27  Light ■■■■■■■■■■■■ 2:30") and not asking.contains("…")

  player.press("qqa ", 250)
  expect player.screen() == asking and not player.session.has_quit()
  player.press("n", 2)
  expect not player.is_asked_to_quit() and player.app.game.aim == 0 and player.app.game.voice == 27
  player.wait(1)
  expect player.app.game.voice == 24
}

test "y answers the question by quitting, in play and in a look" {
  var player = Player.after_shout_and(" ")
  player.press(each("q", "lq"))
  expect not player.session.has_quit()
  player.press("y")
  expect player.session.has_quit()
}

test "a q that's taken back leaves a look open, and costs no second look" {
  var player = Player.new()
  player.press("lsq")
  expect player.is_asked_to_quit()
  player.press(each(escape, "n"))
  expect player.message() == "Murmur" and not player.is_asked_to_quit()
  expect player.screen().contains(" 30  Light ■■■■■■■■■■■■ 2:25")
  player.press(escape)
  player.skip_to_tally()
  expect player.screen().contains("Looks: 1")
}

test "whatever led up to a q, and whatever else is pressed, taking it back costs nothing" (
  presses: List<KeyPress>,
  others: List<u8>,
  is_by_escape: Bool,
) {
  var player = Player.new()
  player.play_and_look(presses)
  screen = player.screen()
  app = player.app
  player.press("q")
  expect player.is_asked_to_quit()

  // A Session never resumes after Ctrl-Z, so main.tests tries that key.
  keys = all_keys().filter(key => key is not "y" | "n" | "\x1a" and key != escape)
  for other in others.first_items(8) { player.press(keys[other % keys.size], 2) }
  player.press(if is_by_escape { escape } else { "n" })
  expect player.app == app and player.screen() == screen and not player.session.has_quit()
}

test "the question waits while the terminal is too small, where only q quits" {
  var player = Player.after_shout_and(" ")
  player.press("q")
  before = player.app
  player.session.resize((79, 24))
  player.press("ny", 10)
  player.session.resize((80, 24))
  expect player.is_asked_to_quit() and player.app == before and not player.session.has_quit()
  player.session.resize((79, 24))
  player.press("q")
  expect player.session.has_quit()
}
