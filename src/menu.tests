// Choosing an evening, and pausing one.
import ./levels
import ./player { Player, down, left, up }

test "the menu explains the game, and no light is lost until an evening is chosen" {
  index = each(0..levels.all.size)
  var player = Player.at_menu()
  player.press(down.repeat(index), 5)
  expect player.screen().contains("A murmur costs 1.") and player.app.game.now == 0
  player.press("\r", 5)
  expect player.app.level_index == index and player.app.game.now == 5
  expect player.screen().contains(levels.all[index].hint) and not player.screen().contains("…")
}

test "the menu explains looking, and fits 80 by 24" {
  var player = Player.at_menu()
  screen = player.screen()
  for part in [
    "Calling the Goats Home",
    "Press l",
    "seconds of light.",
    "5. The Hidden",
    "push off",
  ] {
    expect screen.contains(part)
  }

  expect not screen.contains("…")
}

test "the menu's choice stops at the first evening and at the last" {
  var player = Player.at_menu()
  player.press(up)
  expect player.app.level().title == "Home Water"
  player.press(down.repeat(7))
  expect player.app.level().title == "The Hidden Pasture" and player.top_line().ends_with(" 5:00")
}

test "nothing happens during a pause" {
  var player = Player.new()
  player.press(" p")
  game = player.app.game
  player.press("sd{left}", 10)
  expect player.app.game == game and player.screen().contains("Paused")
  player.press("p", 3)
  expect player.app.game.now == 3
}

test "m opens the menu with the same evening chosen" {
  var player = Player.new(2)
  player.press("pm")
  expect player.is_at_menu() and player.app.level().title == "Round the Ravine"
}

test "the menu comes after the last evening, or at m" {
  var player = Player.new(4)
  keys = each("pm", "m", "\r")
  if keys != "pm" { player.skip_to_tally() }
  if keys == "\r" { player.wait(25) }
  player.press(keys)
  expect player.app.stage == :choosing and player.app.game.now == 0
}
