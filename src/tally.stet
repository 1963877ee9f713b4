// The words of the evening's tally.
import ./evening { Ending, Evening }

pub table headline(ending: Ending) -> Str {
  :all_home  => "Every goat is home"
  :dark      => "Night has fallen"
  :voiceless => "Your voice is gone"
}

// The goats that are home come first, in the order that they arrived.
pub fn goat_lines(game: Evening) -> List<Text> {
  claim result.size == game.herd.goats.size

  herd = game.herd
  var lines = herd.home.map(index => "✓ {herd.goats[index].name.title} is in the pen")
  for stray in herd.strays() { lines.push("✗ {stray.name.title} is still on the ledges") }
  lines
}

pub fn totals(game: Evening) -> List<Text> {
  [
    "Goats home: {game.herd.home.size} of {game.herd.goats.size}",
    "Voice left: {game.voice} of {game.full_voice}, after {game.calls.size.with_noun("call", "calls")}",
    "Looks: {game.looks}",
  ]
}
