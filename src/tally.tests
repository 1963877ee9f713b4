import ./evening { Level }

test "the tally names each goat once, and gives the voice that's left" {
  map = "..C.A\n..B..\n..=..\n~~~~~\n~~@~~"
  var game = Evening.new(Level { title: "", hint: "", voice: 10, daylight_seconds: 5, map })
  game.call(:shout)
  while game.ending() is none { game.tick() }
  expect goat_lines(game)
    == ["✓ Bruse is in the pen", "✓ Clover is in the pen", "✗ Astrid is still on the ledges"]
  expect totals(game) == ["Goats home: 2 of 3", "Voice left: 7 of 10, after 1 call", "Looks: 0"]
}

test headline {
  :all_home  => "Every goat is home"
  :dark      => "Night has fallen"
  :voiceless => "Your voice is gone"
}

test "the tally lists a whole herd in the order that it came home" {
  map = "..B..\n..D..\n..A..\n..C..\n..E..\n..=..\n~~@~~"
  var game = Evening.new(Level { title: "", hint: "", voice: 10, daylight_seconds: 5, map })
  game.call(:shout)
  while game.ending() is none { game.tick() }
  expect goat_lines(game)
    == ["Eira", "Clover", "Astrid", "Dagny", "Bruse"].map(name => "✓ {name} is in the pen")
}

test "the tally counts the looks that were paid for" {
  var game = Evening.new(Level { title: "", hint: "", voice: 1, daylight_seconds: 15, map: "A@" })
  for _ in 0..3 { game.look() }
  expect totals(game).last() == "Looks: 2"
}
