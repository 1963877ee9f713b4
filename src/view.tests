import ./app { Look, play_instead }
import ./evening { Ending, Level }
import ./grid { Tile }
import ./player { Player, down, escape, left, right, up }

test "the screen shows the evening, the voice, the light and the goats, with nothing cut off" {
  var player = Player.new()
  player.press(" ", 25)
  screen = player.screen()
  expect screen.contains("1. Home Water")
  expect screen.contains("Voice ■■■■■■■■■■■· 27") and screen.contains("Light ■■■■■■■■■■■■ 2:29")
  expect screen.contains("Astrid ↓ call   Bruse grazes    Clover grazes")
  expect not screen.contains("…")
}

test "the arrows row" {
  (key, x, y) = each((up, 18, 15), (down, 18, 17), (left, 17, 16), (right, 19, 16))
  var player = Player.new()
  player.press(key, 5)
  expect player.app.game.boat == Tile { x, y }
}

test "a and d aim, s murmurs, and r starts a paused evening again" {
  var player = Player.new()
  player.press("ddas")
  expect player.app.game.aim == 15 and player.app.game.calls == [:murmur]
  player.press("pr")
  expect player.app.game == App.new().game and player.app.stage == :playing
}

test "a goat at a cliff's edge is said to stop" {
  var player = Player.new()
  play_instead(edit player.app, Level { ..levels.all[0], map: "A=\n~~\n@~" })
  player.press(" ", 5)
  expect player.screen().contains("Astrid ↓ stops")
}

test "the evening waits while the terminal is too small" {
  var player = Player.new()
  player.session.resize(each((79, 24), (80, 23)))
  player.wait(10)
  expect player.screen().contains("needs a terminal of 80 by 24") and player.app.game.now == 0
  player.session.resize((120, 40))
  player.wait(10)
  expect player.app.game.now == 10
}

test "a screen of any size can be drawn, and q quits it, at once if it's too small" (
  columns: u8,
  rows: u8,
) {
  var player = Player.new()
  player.session.resize((Int(columns), Int(rows)))
  player.press("q")
  expect player.session.has_quit() == (columns < 80 or rows < 24)
  player.press("y")
  expect player.session.has_quit()
}

test "the tally stays up until the player chooses what's next" {
  var player = Player.new()
  player.skip_to_tally()
  player.press(" sad{left}", 5)
  screen = player.screen()
  expect screen.contains("Night has fallen") and screen.contains("Bruse is still on the ledges")
  expect screen.contains("Voice left: 30 of 30") and not screen.contains("…")
}

test "from the tally, r tries again, Enter goes on and q quits" {
  (key, title) = each(("r", "1. Home Water"), ("\r", "2. The Answering Wall"))
  var player = Player.new()
  player.skip_to_tally()
  if key == "\r" { player.wait(25) }
  player.press(key)
  expect player.screen().contains(title) and player.app.game.now == 0
  player.skip_to_tally()
  player.press("q")
  expect player.session.has_quit()
}

test "whatever is pressed, the goats that are counted home are those in the pen" (
  choices: List<u8>,
) {
  keys = [up, down, left, right, "a", "d", " ", " ", "s", "p", "r", "m", "\r", "l", "n", escape]
  var player = Player.new()
  for choice in choices.first_items(30) {
    player.press(keys[choice % keys.size])
    player.skip_to(player.app.game.now + choice)
    herd = player.app.game.herd
    expect herd.home.size + herd.strays().size == herd.goats.size
  }
}

test "a second of play is 25 ticks" {
  var player = Player.new()
  for _ in 0..200 {
    player.session.advance(5ms)
    _ = player.screen()
  }

  expect player.app.game.now == 25
}

test "a goat that follows an echo is said to" {
  var player = Player.new(1)
  player.press(" ", 44)
  expect player.screen().contains("Astrid ↑ echo")
}

test "the bottom line lists the keys for play, and then those for a look" {
  var player = Player.new()
  expect player.last_lines(1)
    == ["←↑↓→ row  a d aim  l look  space shout  s murmur  p pause/restart/menu  q quit"]
  player.press("l")
  expect player.last_lines(1)
    == ["space shout  s murmur  n no call  a d aim  enter send  esc go on  q quit"]
}

test "an Enter that's repeating as night falls leaves the tally up, and a later one goes on" {
  var player = Player.new()
  player.skip_to(149 * 25)
  for _ in 0..45 { player.press("\r", 1) }

  // That's 150.8 seconds, and the wait is until 151.2 or 155.
  player.press("\r", each(10, 105))
  expect player.is_at_tally() and player.screen().contains("Night has fallen")
  player.press("\r")
  expect player.screen().contains("2. The Answering Wall") and not player.is_at_tally()
}

test "the tally's other keys work at once" {
  var player = Player.new()
  player.skip_to(149 * 25)
  player.wait(each(25, 30))
  expect player.is_at_tally()
  key = each("r", "m", "q")
  player.press(key)
  match key {
    "r" => expect player.app == Player.new().app
    "m" => expect player.app == App.new()
    else => expect player.session.has_quit()
  }
}

// Plays a short evening until it ends in this way.
fn Player.reach(edit self, ending: Ending) {
  (map, voice) = match ending {
    :all_home => ("A\n=\n@", 9)
    :dark => ("A\n~\n@", 9)
    :voiceless => ("@\n~\nA", 1)
  }

  play_instead(edit @app, Level { ..levels.all[0], map, voice, daylight_seconds: 1 })
  @press("s")
  while @app.game.ending() is none { @wait(1) }
  expect @app.game.ending() == ending
}

test "however an evening ends, each tally outlasts its first second of keys, and then takes Enter" {
  (ending, wait) = (each(Ending.all), each(0, 30))
  var player = Player.new()
  for next in 1..=2 {
    player.reach(ending)
    for _ in 0..25 {
      player.press("\r sadlnpy{left}{escape}")
      expect player.is_at_tally()
      player.wait(1)
    }

    player.wait(wait)
    expect player.is_at_tally()
    player.press("\r")
    expect player.app.level_index == next and not player.is_at_tally()
  }
}

test "resizing the terminal doesn't start the tally's second again" {
  (ticks_before, size) = each((10, (120, 40)), (25, (79, 24)))
  var player = Player.new()
  player.skip_to_tally()
  player.wait(ticks_before)
  player.session.resize(size)
  player.wait(25 - ticks_before)
  player.session.resize((80, 24))
  player.press("\r")
  expect player.app.level_index == 1
}

test "the game is in the middle of a larger terminal, and an odd cell goes to the right or below" {
  (size, x, y) = each(((120, 40), 20, 8), ((83, 27), 1, 1), ((81, 25), 0, 0))
  var player = Player.new()
  player.session.resize(size)
  expect player.place_of("1. Home Water") == (x, y)
  expect player.place_of("←↑↓→ row") == (x, y + 23) and player.place_of("🚣") == (x + 36, y + 17)
}

test "the last evening's tally offers to finish, which opens the menu at the first evening" {
  var player = Player.new(4)
  player.skip_to_tally()
  expect player.screen().contains("enter finish  r again  m menu  q quit")
  player.wait(25)
  player.press("\r")
  expect player.is_at_menu() and player.app.level().title == "Home Water"
}

test "the tally's first second starts again if the terminal gets too small during it" {
  var player = Player.new()
  player.skip_to_tally()
  player.wait(10)
  player.session.resize((79, 24))
  expect player.screen().words().list().join(" ")
    == "The fjord needs a terminal of 80 by 24, and this one is 79 by 24. Make it larger, or press q to quit."
  player.wait(50)
  player.session.resize((80, 24))
  player.wait(20)
  player.press("\r", 10)
  expect player.is_at_tally()
  player.press("\r")
  expect player.top_line().starts_with("2. The Answering Wall") and not player.is_at_tally()
}

test "of two arrows within a tick, only the later is rowed" {
  var player = Player.new()
  player.press("{left}{up}", 10)
  expect player.app.game.boat == Tile { x: 18, y: 15 }
}

test "the voice's gauge is empty only once the voice is gone, and the tally then says so" {
  var player = Player.new()
  player.press("d".repeat(12))

  // Each call is 0.7 seconds after the last, which is 17 and a half ticks.
  for i, key in "         ss".char_list() { player.press("{key}", 17 + i % 2) }
  expect player.top_line().contains("Voice ■···········  1")
  player.press("s")
  expect player.top_line().contains("Voice ············  0")
  player.wait(25)
  expect player.screen().contains("Your voice is gone")
  expect player.screen().contains("Voice left: 0 of 30, after 12 calls")
}

test "capital letters do nothing in play" {
  var player = Player.new()
  (app, screen) = (copy player.app, player.screen())
  player.press(each("A", "D", "S", "L", "P", "Q"))
  expect player.app == app and player.screen() == screen and not player.session.has_quit()
}
