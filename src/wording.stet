// The words of the menu, the notice about the terminal's size, and the lines above and below the
// map. tally.stet has the tally's.
import extra/tui { Run, Style }
import ./evening { Call, Ending, Evening, Refusal, ticks_per_second }
import ./fjord { Fjord }
import ./forecast { Walk }
import ./goat { Goat, Name }
import ./scene
import ./tally
import ./tint { tint_for }

const gauge_columns = 12

pub const introduction = """
  Dusk is coming, and the goats are out on the ledges. Call them into the fenced pen from your boat.

  A goat walks toward the loudest call that it has heard in the last three seconds, and stops at a cliff's edge. Rock sends a call back weaker, so aim past a goat and let the echo lead it.

  A shout costs 3 voice and carries far. A murmur costs 1. Press l to stop time and look at where a call would lead the goats, which costs five seconds of light.
  """

pub fn too_small_notice(needed: (Int, Int), actual: (Int, Int)) -> Text {
  "The fjord needs a terminal of {needed.0} by {needed.1}, and this one is {actual.0} by {actual.1}. Make it larger, or press q to quit."
}

pub fn voice_left(game: Evening) -> Text {
  "Voice {gauge(game.voice, game.full_voice)} {game.voice.text().pad_start(2)}"
}

pub fn light_left(game: Evening) -> Text {
  "Light {gauge(game.light(), game.full_light)} {clock(game.light())}"
}

// It only looks empty when nothing is left.
fn gauge(left: Int, full: Int) -> Text {
  filled = (left * gauge_columns).ceil_div(full)
  "■".repeat(filled) + "·".repeat(gauge_columns - filled)
}

fn clock(ticks: Int) -> Text {
  seconds = ticks.ceil_div(ticks_per_second)
  "{seconds / 60}:{(seconds % 60).zero_pad(2)}"
}

pub fn goat_status(game: Evening, goat: Goat) -> Run {
  fjord = game.herd.fjord
  (doing, color): (Text, tui.Color) = match goat.lure() {
    _ if fjord.at(goat.tile) is :pen => ("home", :green)
    none => ("grazes", :usual)
    some(arrival) if not fjord.can_walk(goat.tile, arrival.from) =>
      ("{scene.arrow(arrival.from)} stops", :red)
    some(arrival) => (
      "{scene.arrow(arrival.from)} {if arrival.is_echo { "echo" } else { "call" }}",
      tint_for(arrival.is_echo).in_text,
    )
  }

  named_status(goat.name, doing, color)
}

pub fn walk_status(fjord: Fjord, walk: Walk) -> Run {
  (doing, color): (Text, tui.Color) = match walk.steps.last() {
    none if fjord.at(walk.finish) is :pen => ("home", :green)
    none => ("stays", :usual)
    _ if fjord.at(walk.finish) is :pen => ("→ pen", :green)
    some(last) => (walk.steps.size.with_noun("step", "steps"), tint_for(last.lure.is_echo).in_text)
  }

  named_status(walk.name, doing, color)
}

fn named_status(name: Name, doing: Str, color: tui.Color) -> Run {
  Run { text: "{name.title} {doing}".pad_end(16), style: Style { color } }
}

pub fn waiting_line(call: Call) -> Text { "Drawing breath to {call.name}" }

pub fn look_line(game: Evening, call: Call?, ending: Ending?) -> Text {
  var parts: List<Text> = match game.waiting {
    some(waiting) => [waiting_line(waiting.call), call?.title else "No other call"]
    none => [call?.title else "No call"]
  }

  if call is some(tried) and game.refusal(tried) is some(refusal) { parts.push(reason(refusal)) }
  if ending is some(end) { parts.push(tally.headline(end)) }
  parts.join(" — ")
}

table reason(refusal: Refusal) -> Str {
  :not_enough_voice => "not enough voice"
  :too_soon         => "too soon"
}
