// The keys and the pace of play. The other screens' keys are tested with those screens' rules.
import ./grid { Tile }
import ./player { Player, down, escape, left, right, up }

test "the arrows row" {
  (key, x, y) = each((up, 18, 15), (down, 18, 17), (left, 17, 16), (right, 19, 16))
  var player = Player.new()
  player.press(key, 5)
  expect player.app.game.boat == Tile { x, y }
}

test "of two arrows within a tick, only the later is rowed" {
  var player = Player.new()
  player.press("{left}{up}", 10)
  expect player.app.game.boat == Tile { x: 18, y: 15 }
}

test "a and d aim, s murmurs, and r starts a paused evening again" {
  var player = Player.new()
  player.press("ddas")
  expect player.app.game.aim == 15 and player.app.game.calls == [:murmur]
  player.press("pr")
  expect player.app.game == App.new().game and player.app.stage == :playing
}

test "capital letters do nothing in play" {
  var player = Player.new()
  (app, screen) = (copy player.app, player.screen())
  player.press(each("A", "D", "S", "L", "P", "Q"))
  expect player.app == app and player.screen() == screen and not player.session.has_quit()
}

test "a second of play is 25 ticks" {
  var player = Player.new()
  for _ in 0..200 {
    player.session.advance(5ms)
    _ = player.screen()
  }

  expect player.app.game.now == 25
}

test "whatever is pressed, the goats that are counted home are those in the pen" (
  choices: List<u8>,
) {
  keys = [up, down, left, right, "a", "d", " ", " ", "s", "p", "r", "m", "\r", "l", "n", escape]
  var player = Player.new()
  for choice in choices.first_items(30) {
    player.press(keys[choice % keys.size])
    player.skip_to(player.app.game.now + choice)
    herd = player.app.game.herd
    expect herd.home.size + herd.strays().size == herd.goats.size
  }
}
