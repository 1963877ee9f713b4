import extra/tui
import ./forecast { Forecast }
import ./helpers { aimed, wait }
import ./levels { answering_wall, home_water }

test "a goat's words are yellow if a call leads it and pink if an echo does, in a look and in play" {
  (level, aim, goat, color) =
    each((home_water, 45, 2, tui.Color.yellow), (answering_wall, 15, 0, tui.Color.magenta))
  var game = aimed(level, aim)
  expect walk_status(game.herd.fjord, Forecast(game, :murmur).walks[goat]).style.color == color
  game.call(:murmur)
  wait(edit game, 60)
  expect goat_status(game, game.herd.goats[goat]).style.color == color
}
