// A Session runs the view with no terminal.
import ./grid { Tile }

const up = "\x1b[A"
const down = "\x1b[B"
const right = "\x1b[C"
const left = "\x1b[D"

type Player { app: App, session: ui.Session }

fn Player.at_menu() -> Player {
  var player = Player { app: App.new(), session: ui.Session.new((80, 24)) }
  _ = player.screen()
  player
}

// This one has just begun the first evening.
fn Player.new() -> Player {
  var player = Player.at_menu()
  player.press("\r")
  player
}

fn Player.screen(edit self) -> Text {
  frame = @session.render((edit provider) => with ui.View = edit provider { show(edit @app) })
  frame.text()
}

// Types the keys, and then lets this many ticks' worth of time pass.
fn Player.press(edit self, keys: Str, ticks: Int = 0) {
  @session.send_keys(keys)
  _ = @screen()
  for _ in 0..ticks {
    @session.advance(40ms)
    _ = @screen()
  }
}

test "the screen shows the evening, the voice, the light and the goats, with nothing cut off" {
  var player = Player.new()
  player.press(" ", 25)
  screen = player.screen()
  expect screen.contains("1. Home Water")
  expect screen.contains("Voice ■■■■■■■■■■■· 27") and screen.contains("Light ■■■■■■■■■■■■ 2:29")
  expect screen.contains("Astrid ↓ call   Bruse grazes    Clover grazes")
  expect not screen.contains("…")
}

test "the arrows row" {
  (key, x, y) = each((up, 18, 15), (down, 18, 17), (left, 17, 16), (right, 19, 16))
  var player = Player.new()
  player.press(key, 5)
  expect player.app.game.boat == Tile { x, y }
}

test "a and d aim, s murmurs, and r starts a paused evening again" {
  var player = Player.new()
  player.press("ddas")
  expect player.app.game.aim == 15 and player.app.game.calls == [:murmur]
  player.press("pr")
  expect player.app.game == App.new().game and player.app.stage == :playing
}

test "a goat at a cliff's edge is said to stop" {
  var player = Player.new()
  player.app.game = Evening.new(evening.Level { ..levels.all[0], map: "A=\n~~\n@~" })
  player.press(" ", 5)
  expect player.screen().contains("Astrid ↓ stops")
}

test "the evening waits while the terminal is too small" {
  var player = Player.new()
  player.session.resize(each((79, 24), (80, 23)))
  player.press("", 10)
  expect player.screen().contains("needs a terminal of 80 by 24") and player.app.game.now == 0
  player.session.resize((120, 40))
  player.press("", 10)
  expect player.app.game.now == 10
}

test "a screen of any size can be drawn, and q quits it" (columns: u8, rows: u8) {
  var player = Player.new()
  player.session.resize((Int(columns), Int(rows)))
  player.press("q")
  expect player.session.has_quit()
}

fn Player.wait_for_dark(edit self) {
  while @app.game.ending() is none { @app.game.tick() }
  _ = @screen()
}

test "the tally stays up until the player chooses what's next" {
  var player = Player.new()
  player.wait_for_dark()
  player.press(" sad{left}", 5)
  screen = player.screen()
  expect screen.contains("Night has fallen") and screen.contains("Bruse is still on the ledges")
  expect screen.contains("Voice left: 30 of 30") and not screen.contains("…")
}

test "from the tally, r tries again, Enter goes on and q quits" {
  (key, title) = each(("r", "1. Home Water"), ("\r", "2. The Answering Wall"))
  var player = Player.new()
  player.wait_for_dark()
  player.press(key)
  expect player.screen().contains(title) and player.app.game.now == 0
  player.wait_for_dark()
  player.press("q")
  expect player.session.has_quit()
}

test "the menu explains the game, and no light is lost until an evening is chosen" {
  index = each(0..levels.all.size)
  var player = Player.at_menu()
  player.press(down.repeat(index), 5)
  expect player.screen().contains("A murmur costs 1.") and player.app.game.now == 0
  player.press("\r", 5)
  expect player.app.level_index == index and player.app.game.now == 5
  expect player.screen().contains(levels.all[index].hint) and not player.screen().contains("…")
}

test "nothing happens during a pause" {
  var player = Player.new()
  player.press(" p")
  game = player.app.game
  player.press("sd{left}", 10)
  expect player.app.game == game and player.screen().contains("Paused")
  player.press("p", 3)
  expect player.app.game.now == 3
}

test "the menu comes after the last evening, or at m" {
  var player = Player.at_menu()
  player.press("{down.repeat(4)}\r")
  keys = each("pm", "m", "\r")
  if keys != "pm" { player.wait_for_dark() }
  player.press(keys)
  expect player.app.stage == :choosing and player.app.game.now == 0
}

test "whatever is pressed, the goats that are counted home are those in the pen" (
  choices: List<u8>,
) {
  keys = [up, down, left, right, "a", "d", " ", " ", "s", "p", "r", "m", "\r"]
  var player = Player.new()
  for choice in choices.first_items(30) {
    player.press(keys[choice % keys.size])
    if player.app.stage is :playing {
      for _ in 0..choice { player.app.game.tick() }
    }

    herd = player.app.game.herd
    expect herd.home.size + herd.strays().size == herd.goats.size
  }
}

test "q quits from the menu and from a pause" {
  var player = Player.at_menu()
  player.press(each("", "\rp"))
  expect not player.session.has_quit()
  player.press("q")
  expect player.session.has_quit()
}

test "a second of play is 25 ticks" {
  var player = Player.new()
  for _ in 0..200 {
    player.session.advance(5ms)
    _ = player.screen()
  }

  expect player.app.game.now == 25
}

test "a goat that follows an echo is said to" {
  var player = Player.at_menu()
  player.press("{down}\r")
  player.press(" ", 44)
  expect player.screen().contains("Astrid ↑ echo")
}

test "the gauge and the clock show the light that looks have cost" {
  var player = Player.new()
  for _ in 0..15 { player.app.game.look() }
  expect player.screen().contains("Light ■■■■■■······ 1:15")
}
