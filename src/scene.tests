fn picture(game: Evening) -> Frame {
  var frame = Frame.new((80, 20))
  draw(edit frame, game)
  frame
}

fn after_shout(level: Int, ticks: Int) -> Evening {
  var game = Evening.new(levels.all[level])
  game.call(:shout)
  for _ in 0..ticks { game.tick() }
  game
}

fn is_braille(char: Char) -> Bool { char is '⠁'..='⣿' }

fn rows_with_calls(game: Evening) -> List<Int> {
  lines = picture(game).text().lines()
  List.filled_by(lines.size, row => Int(row)).filter(row => lines[row].char_list().any(is_braille))
}

test "the boat and each goat are drawn on their rows" {
  lines = picture(Evening.new(levels.all[0])).text().lines()
  expect lines[16].contains("🚣")
  expect lines[5].contains("A") and lines[6].contains("🐐")
  expect lines.sum(line => line.count("🐐")) == 3
}

test "a call is drawn as an arc that moves away from the boat" {
  expect rows_with_calls(Evening.new(levels.all[0])).is_empty()
  expect rows_with_calls(after_shout(0, 6)) == [13]
  expect rows_with_calls(after_shout(0, 18)) == [7]
}

test "a goat's label shows where it's going" {
  expect picture(after_shout(0, 25)).text().contains("A↓")
}

test "a goat that's home is still drawn once" {
  game = after_shout(0, 100)
  expect game.herd.home == [0] and picture(game).text().count("🐐") == 3
}

test "the aim is dotted, and leaves the cliffs whole" {
  var game = Evening.new(levels.all[0])
  cliffs = picture(game).text().count("▀")
  for _ in 0..each(1..8) { game.turn(:right) }
  expect picture(game).text().contains("•") and picture(game).text().count("▀") == cliffs
}
