import ./helpers { evening_on, wait_for_ending }

test "the tally names each goat once, and gives the voice that's left" {
  map = "..C.A\n..B..\n..=..\n~~~~~\n~~@~~"
  var game = evening_on(map, daylight_seconds: 5)
  game.call(:shout)
  wait_for_ending(edit game)
  expect goat_lines(game)
    == ["✓ Bruse is in the pen", "✓ Clover is in the pen", "✗ Astrid is still on the ledges"]
  expect totals(game) == ["Goats home: 2 of 3", "Voice left: 7 of 10, after 1 call", "Looks: 0"]
}

test headline {
  :all_home  => "Every goat is home"
  :dark      => "Night has fallen"
  :voiceless => "Your voice is gone"
}

test "the tally lists a whole herd in the order that it came home" {
  map = "..B..\n..D..\n..A..\n..C..\n..E..\n..=..\n~~@~~"
  var game = evening_on(map, daylight_seconds: 5)
  game.call(:shout)
  wait_for_ending(edit game)
  expect goat_lines(game)
    == ["Eira", "Clover", "Astrid", "Dagny", "Bruse"].map(name => "✓ {name} is in the pen")
}

test "the tally counts the looks that were paid for" {
  var game = evening_on("A@", voice: 1, daylight_seconds: 15)
  for _ in 0..3 { game.look() }
  expect totals(game).last() == "Looks: 2"
}
