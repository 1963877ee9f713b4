import ./app { App, play_instead }
import ./evening { Level }
import ./helpers { evening_on, wait_for_ending }
import ./levels
import ./player { Player, escape, left }

// Its words

test "the tally names each goat once, and gives the voice that's left" {
  map = "..C.A\n..B..\n..=..\n~~~~~\n~~@~~"
  var game = evening_on(map, daylight_seconds: 5)
  game.call(:shout)
  wait_for_ending(edit game)
  expect goat_lines(game)
    == ["✓ Bruse is in the pen", "✓ Clover is in the pen", "✗ Astrid is still on the ledges"]
  expect totals(game) == ["Goats home: 2 of 3", "Voice left: 7 of 10, after 1 call", "Looks: 0"]
}

test headline {
  :all_home  => "Every goat is home"
  :dark      => "Night has fallen"
  :voiceless => "Your voice is gone"
}

test "the tally lists a whole herd in the order that it came home" {
  map = "..B..\n..D..\n..A..\n..C..\n..E..\n..=..\n~~@~~"
  var game = evening_on(map, daylight_seconds: 5)
  game.call(:shout)
  wait_for_ending(edit game)
  expect goat_lines(game)
    == ["Eira", "Clover", "Astrid", "Dagny", "Bruse"].map(name => "✓ {name} is in the pen")
}

test "the tally counts the looks that were paid for" {
  var game = evening_on("A@", voice: 1, daylight_seconds: 15)
  for _ in 0..3 { game.look() }
  expect totals(game).last() == "Looks: 2"
}

// Its keys

test "the tally stays up until the player chooses what's next" {
  var player = Player.new()
  player.skip_to_tally()
  player.press(" sad{left}", 5)
  screen = player.screen()
  expect screen.contains("Night has fallen") and screen.contains("Bruse is still on the ledges")
  expect screen.contains("Voice left: 30 of 30") and not screen.contains("…")
}

test "from the tally, r tries again, Enter goes on and q quits" {
  (key, title) = each(("r", "1. Home Water"), ("\r", "2. The Answering Wall"))
  var player = Player.new()
  player.skip_to_tally()
  if key == "\r" { player.wait(25) }
  player.press(key)
  expect player.screen().contains(title) and player.app.game.now == 0
  player.skip_to_tally()
  player.press("q")
  expect player.session.has_quit()
}

test "the last evening's tally offers to finish, which opens the menu at the first evening" {
  var player = Player.new(4)
  player.skip_to_tally()
  expect player.screen().contains("enter finish  r again  m menu  q quit")
  player.wait(25)
  player.press("\r")
  expect player.is_at_menu() and player.app.level().title == "Home Water"
}

// Its first second

// Plays a short evening until it ends in this way.
fn Player.reach(edit self, ending: Ending) {
  (map, voice) = match ending {
    :all_home => ("A\n=\n@", 9)
    :dark => ("A\n~\n@", 9)
    :voiceless => ("@\n~\nA", 1)
  }

  play_instead(edit @app, Level { ..levels.all[0], map, voice, daylight_seconds: 1 })
  @press("s")
  while @app.game.ending() is none { @wait(1) }
  expect @app.game.ending() == ending
}

test "an Enter that's repeating as night falls leaves the tally up, and a later one goes on" {
  var player = Player.new()
  player.skip_to(149 * 25)
  for _ in 0..45 { player.press("\r", 1) }

  // That's 150.8 seconds, and the wait is until 151.2 or 155.
  player.press("\r", each(10, 105))
  expect player.is_at_tally() and player.screen().contains("Night has fallen")
  player.press("\r")
  expect player.screen().contains("2. The Answering Wall") and not player.is_at_tally()
}

test "the tally's other keys work at once" {
  var player = Player.new()
  player.skip_to(149 * 25)
  player.wait(each(25, 30))
  expect player.is_at_tally()
  key = each("r", "m", "q")
  player.press(key)
  match key {
    "r" => expect player.app == Player.new().app
    "m" => expect player.app == App.new()
    else => expect player.session.has_quit()
  }
}

test "however an evening ends, each tally outlasts its first second of keys, and then takes Enter" {
  (ending, wait) = (each(Ending.all), each(0, 30))
  var player = Player.new()
  for next in 1..=2 {
    player.reach(ending)
    for _ in 0..25 {
      player.press("\r sadlnpy{left}{escape}")
      expect player.is_at_tally()
      player.wait(1)
    }

    player.wait(wait)
    expect player.is_at_tally()
    player.press("\r")
    expect player.app.level_index == next and not player.is_at_tally()
  }
}

test "resizing the terminal doesn't start the tally's second again" {
  (ticks_before, size) = each((10, (120, 40)), (25, (79, 24)))
  var player = Player.new()
  player.skip_to_tally()
  player.wait(ticks_before)
  player.session.resize(size)
  player.wait(25 - ticks_before)
  player.session.resize((80, 24))
  player.press("\r")
  expect player.app.level_index == 1
}

test "the tally's first second starts again if the terminal gets too small during it" {
  var player = Player.new()
  player.skip_to_tally()
  player.wait(10)
  player.session.resize((79, 24))
  expect player.screen().words().list().join(" ")
    == "The fjord needs a terminal of 80 by 24, and this one is 79 by 24. Make it larger, or press q to quit."
  player.wait(50)
  player.session.resize((80, 24))
  player.wait(20)
  player.press("\r", 10)
  expect player.is_at_tally()
  player.press("\r")
  expect player.top_line().starts_with("2. The Answering Wall") and not player.is_at_tally()
}
