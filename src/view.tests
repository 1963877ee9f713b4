import ./app { play_instead }
import ./evening { Level }
import ./player { Player }

test "the README's example brings Astrid home, however long the player waits to murmur" {
  var player = Player.new()
  player.skip_to(each(0..15))
  player.press("s", 25)
  expect player.top_line().contains(" 29  Light")
  expect player.last_lines(3)[0] == "Astrid ↓ call   Bruse grazes    Clover grazes"
  player.skip_to(player.app.game.now + 75)
  expect player.last_lines(3)[0] == "Astrid home     Bruse grazes    Clover grazes"
}

// The lines above and below the map

test "the screen shows the evening, the voice, the light and the goats, with nothing cut off" {
  var player = Player.new()
  player.press(" ", 25)
  screen = player.screen()
  expect screen.contains("1. Home Water")
  expect screen.contains("Voice ■■■■■■■■■■■· 27") and screen.contains("Light ■■■■■■■■■■■■ 2:29")
  expect screen.contains("Astrid ↓ call   Bruse grazes    Clover grazes")
  expect not screen.contains("…")
}

test "the voice's gauge is empty only once the voice is gone, and the tally then says so" {
  var player = Player.new()
  player.press("d".repeat(12))

  // Each call is 0.7 seconds after the last, which is 17 and a half ticks.
  for i, key in "         ss".char_list() { player.press("{key}", 17 + i % 2) }
  expect player.top_line().contains("Voice ■···········  1")
  player.press("s")
  expect player.top_line().contains("Voice ············  0")
  player.wait(25)
  expect player.screen().contains("Your voice is gone")
  expect player.screen().contains("Voice left: 0 of 30, after 12 calls")
}

test "a goat at a cliff's edge is said to stop" {
  var player = Player.new()
  play_instead(edit player.app, Level { ..levels.all[0], map: "A=\n~~\n@~" })
  player.press(" ", 5)
  expect player.screen().contains("Astrid ↓ stops")
}

test "a goat that follows an echo is said to" {
  var player = Player.new(1)
  player.press(" ", 44)
  expect player.screen().contains("Astrid ↑ echo")
}

test "the bottom line lists the keys for play, and then those for a look" {
  var player = Player.new()
  expect player.last_lines(1)
    == ["←↑↓→ row  a d aim  l look  space shout  s murmur  p pause/restart/menu  q quit"]
  player.press("l")
  expect player.last_lines(1)
    == ["space shout  s murmur  n no call  a d aim  enter send  esc go on  q quit"]
}

// The terminal's size

test "the game is in the middle of a larger terminal, and an odd cell goes to the right or below" {
  (size, x, y) = each(((120, 40), 20, 8), ((83, 27), 1, 1), ((81, 25), 0, 0))
  var player = Player.new()
  player.session.resize(size)
  expect player.place_of("1. Home Water") == (x, y)
  expect player.place_of("←↑↓→ row") == (x, y + 23) and player.place_of("🚣") == (x + 36, y + 17)
}

test "the evening waits while the terminal is too small" {
  var player = Player.new()
  player.session.resize(each((79, 24), (80, 23)))
  player.wait(10)
  expect player.screen().contains("needs a terminal of 80 by 24") and player.app.game.now == 0
  player.session.resize((120, 40))
  player.wait(10)
  expect player.app.game.now == 10
}

test "a screen of any size can be drawn, and q quits it, at once if it's too small" (
  columns: u8,
  rows: u8,
) {
  var player = Player.new()
  player.session.resize((Int(columns), Int(rows)))
  player.press("q")
  expect player.session.has_quit() == (columns < 80 or rows < 24)
  player.press("y")
  expect player.session.has_quit()
}
