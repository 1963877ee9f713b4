// What the screen shows, and what each key does.
import colors { ColorSupport }
import extra/term_ui as ui
import extra/tui { Key, Run, Style }
import ./app { App }
import ./evening { Call, Ending, Evening, Refusal, ticks_per_second }
import ./fjord { Fjord }
import ./forecast { Forecast, Walk }
import ./goat { Goat, Name }
import ./grid { Compass }
import ./levels
import ./scene
import ./tally

// The map has one line above it and three below.
const screen_columns = 2 * levels.map_width
const screen_rows = levels.map_height + 4

const gauge_columns = 12

// The tally ignores Enter for this long.
const time_to_see_tally = 1s

const introduction = """
  Dusk is coming, and the goats are out on the ledges. Call them into the fenced pen from your boat.

  A goat walks toward the loudest call that it has heard in the last three seconds, and stops at a cliff's edge. Rock sends a call back weaker, so aim past a goat and let the echo lead it.

  A shout costs 3 voice and carries far. A murmur costs 1. Press l to stop time and look at where a call would lead the goats, which costs five seconds of light.
  """

const rowing_keys: List<(Key, Compass)> = [
  (:up, :north),
  (:right, :east),
  (:down, :south),
  (:left, :west),
]

// This runs again after every key or timer, so it changes the state only inside a handler.
pub fn show(edit app: App, palette: ColorSupport) {
  // Whatever happens in a look, no time passes, no more light goes and no goat hears or moves.
  // While it stays open, no voice is spent and no call is sent.
  claim if old app.stage is :looking(_) {
    app.game.herd == old app.game.herd
      and app.game.now == old app.game.now
      and app.game.dark_at == old app.game.dark_at
  }

  claim if old app.stage is :looking(_) and app.stage is :looking(_) {
    app.game.voice == old app.game.voice and app.game.rays == old app.game.rays
  }

  // Play or a look is quit only by y at the question, or from the notice about the terminal's size.
  claim before ui.quit() {
    old app.stage is :choosing | :paused
      or (old app.stage is :playing and (old app.game).ending() is not none)
      or (old app.is_asking_to_quit and ui.is_pressed(:char('y')) returned true)
      or is_too_small returned true
  }

  // Asking that question, waiting at it and taking it back change nothing else.
  claim if old app.is_asking_to_quit or app.is_asking_to_quit {
    app == App { ..old app, is_asking_to_quit: app.is_asking_to_quit }
  }

  ui.with_size((columns, rows) => {
    if is_too_small(columns, rows) {
      // The evening's timer isn't running here, so no daylight is lost.
      ui.text(
        "The fjord needs a terminal of {screen_columns} by {screen_rows}, and this one is {columns} by {rows}. Make it larger, or press q to quit."
      )
      if ui.is_pressed(:char('q')) { ui.quit() }
    } else {
      margin = ((columns - screen_columns) / 2, (rows - screen_rows) / 2)
      ui.column(padding: margin, () => screen(edit app, palette))
    }
  })
}

fn is_too_small(columns: Int, rows: Int) -> Bool {
  claim result == (columns < 80 or rows < 24)

  columns < screen_columns or rows < screen_rows
}

fn screen(edit app: App, palette: ColorSupport) {
  status_line(app)
  if app.stage is :looking(call) {
    show_look(app.game, call, palette)
  } else {
    show_evening(app, palette)
  }

  if app.is_asking_to_quit { return quit_dialog(edit app) }
  if app.is_under_way() and ui.is_pressed(:char('q')) {
    app.is_asking_to_quit = true
    return
  }

  match app.stage {
    :choosing => menu_dialog(edit app)
    :paused => pause_controls(edit app)
    :looking(call) => look_controls(edit app, call)
    :playing => {
      if app.game.ending() is some(ending) {
        tally_dialog(edit app, ending)
      } else {
        play_controls(edit app)
      }
    }
  }
}

fn show_evening(app: App, palette: ColorSupport) {
  ui.canvas(
    height: :fixed(levels.map_height),
    (edit frame) => scene.draw(edit frame, app.game, palette),
  )
  ui.styled_text(app.game.herd.goats.map(goat => goat_status(app.game, goat)), wraps: false)
  if app.game.waiting is some(waiting) {
    ui.label(waiting_line(waiting.call), style: Style { bold: true })
  } else {
    ui.label(app.level().hint, style: Style { italic: true })
  }
}

// The forecast is worked out afresh each time, so it can't be out of date.
fn show_look(game: Evening, call: Call?, palette: ColorSupport) {
  foreseen = Forecast(game, call)
  ui.canvas(height: :fixed(levels.map_height), (edit frame) => {
    scene.draw(edit frame, game, palette, foreseen.walks)
  })

  ui.styled_text(foreseen.walks.map(walk => walk_status(game.herd.fjord, walk)), wraps: false)
  ui.label(look_line(game, call, foreseen.ending), style: Style { bold: true })
}

fn menu_dialog(edit app: App) {
  ui.dialog("menu", "Calling the Goats Home", width: :fixed(66), () => {
    ui.column(gap: 1, padding: (2, 1), () => {
      ui.text(introduction)
      chosen = ui.list(
        "evenings",
        levels.all.size,
        app.level_index,
        height: :fixed(levels.all.size),
        i => ui.label(" {i + 1}. {levels.all[i].title}"),
      )
      if chosen != app.level_index { app.choose(chosen) }
      key_line([("↑↓", "choose an evening"), ("enter", "push off"), ("q", "quit")])
    })

    if ui.is_pressed(:enter) { app.start() }
    if ui.is_pressed(:char('q')) { ui.quit() }
  })
}

fn pause_controls(edit app: App) {
  key_line([("Paused.", ""), ("p", "go on"), ("r", "restart"), ("m", "menu"), ("q", "quit")])
  if ui.is_pressed(:char('p')) { app.stage = :playing }
  if ui.is_pressed(:char('r')) { app.start() }
  if ui.is_pressed(:char('m')) { app.choose(app.level_index) }
  if ui.is_pressed(:char('q')) { ui.quit() }
}

// The evening's timer isn't running here.
fn quit_dialog(edit app: App) {
  ui.dialog("quit", "Quit the game?", width: :fixed(30), () => {
    ui.column(padding: (2, 1), () => key_line([("y", "quit"), ("n esc", "go back")]))
    if ui.is_pressed(:char('y')) { ui.quit() }
    if ui.is_pressed(:char('n')) or is_escape_pressed() { app.is_asking_to_quit = false }
  })
}

// This appears by itself, so it ignores the keys for rowing and calling, which may still be held.
// So may Enter, which sends a look's call.
fn tally_dialog(edit app: App, ending: Ending) {
  ui.dialog("tally", "The evening's tally", width: :fixed(52), () => {
    ui.column(gap: 1, padding: (2, 1), () => {
      ui.label(tally.headline(ending), style: Style { bold: true })
      ui.text(tally.goat_lines(app.game).join("\n"))
      ui.text(tally.totals(app.game).join("\n"))
      next = if app.is_last_evening() { "finish" } else { "next evening" }
      key_line([("enter", next), ("r", "again"), ("m", "menu"), ("q", "quit")])
    })

    if ui.after("seen", time_to_see_tally) { app.has_seen_tally = true }
    if app.has_seen_tally and ui.is_pressed(:enter) { app.next_evening() }
    if ui.is_pressed(:char('r')) { app.start() }
    if ui.is_pressed(:char('m')) { app.choose(app.level_index) }
    if ui.is_pressed(:char('q')) { ui.quit() }
  })
}

fn play_controls(edit app: App) {
  key_line([
    ("←↑↓→", "row"),
    ("a d", "aim"),
    ("l", "look"),
    ("space", "shout"),
    ("s", "murmur"),
    ("p", "pause/restart/menu"),
    ("q", "quit"),
  ])
  if ui.is_pressed(:char('p')) { app.stage = :paused }

  edit game = app.game
  if ui.every("tick", 1s / ticks_per_second) { game.tick() }
  for (key, way) in rowing_keys {
    if ui.is_pressed(key) { game.row(way) }
  }

  aim_controls(edit game)
  if ui.is_pressed(:char(' ')) { game.press(:shout) }
  if ui.is_pressed(:char('s')) { game.press(:murmur) }
  if ui.is_pressed(:char('l')) { app.open_look() }
}

// The evening's timer isn't running here.
fn look_controls(edit app: App, shown: Call?) {
  key_line([
    ("space", "shout"),
    ("s", "murmur"),
    ("n", "no call"),
    ("a d", "aim"),
    ("enter", "send"),
    ("esc", "go on"),
    ("q", "quit"),
  ])
  if ui.is_pressed(:char(' ')) { app.stage = :looking(:shout) }
  if ui.is_pressed(:char('s')) { app.stage = :looking(:murmur) }
  if ui.is_pressed(:char('n')) { app.stage = :looking(none) }
  aim_controls(edit app.game)
  if ui.is_pressed(:enter) { app.close_look(shown) }
  if is_escape_pressed() { app.stage = :playing }
}

// An arrow begins with Escape and [ or O, so those pairs still arrive as one key with Alt. Neither
// second key does anything in this game.
fn is_escape_pressed() -> Bool {
  ui.is_pressed(:escape)
    or ui.is_pressed(:char('['), mods: :alt)
    or ui.is_pressed(:char('O'), mods: :alt)
}

fn aim_controls(edit game: Evening) {
  if ui.is_pressed(:char('a')) { game.turn(:left) }
  if ui.is_pressed(:char('d')) { game.turn(:right) }
}

fn status_line(app: App) {
  game = app.game
  ui.row(gap: 2, () => {
    ui.label("{app.level_index + 1}. {app.level().title}", style: Style { bold: true })
    ui.spacer()
    ui.label(
      "Voice {gauge(game.voice, game.full_voice)} {game.voice.text().pad_start(2)}",
      style: Style { color: :yellow },
    )
    ui.label("Light {gauge(game.light(), game.full_light)} {clock(game.light())}", style: Style {
      color: :cyan,
    })
  })
}

// It only looks empty when nothing is left.
fn gauge(left: Int, full: Int) -> Text {
  filled = (left * gauge_columns).ceil_div(full)
  "■".repeat(filled) + "·".repeat(gauge_columns - filled)
}

fn clock(ticks: Int) -> Text {
  seconds = ticks.ceil_div(ticks_per_second)
  "{seconds / 60}:{(seconds % 60).zero_pad(2)}"
}

fn goat_status(game: Evening, goat: Goat) -> Run {
  fjord = game.herd.fjord
  (doing, color): (Text, tui.Color) = match goat.lure() {
    _ if fjord.at(goat.tile) is :pen => ("home", :green)
    none => ("grazes", :usual)
    some(arrival) if not fjord.can_walk(goat.tile, arrival.from) =>
      ("{scene.arrow(arrival.from)} stops", :red)
    some(arrival) if arrival.is_echo => ("{scene.arrow(arrival.from)} echo", :magenta)
    some(arrival) => ("{scene.arrow(arrival.from)} call", :yellow)
  }

  named_status(goat.name, doing, color)
}

fn walk_status(fjord: Fjord, walk: Walk) -> Run {
  (doing, color): (Text, tui.Color) = match walk.steps.last() {
    none if fjord.at(walk.finish) is :pen => ("home", :green)
    none => ("stays", :usual)
    _ if fjord.at(walk.finish) is :pen => ("→ pen", :green)
    some(last) => (
      walk.steps.size.with_noun("step", "steps"),
      if last.lure.is_echo { :magenta } else { :yellow },
    )
  }

  named_status(walk.name, doing, color)
}

fn named_status(name: Name, doing: Str, color: tui.Color) -> Run {
  Run { text: "{name.title} {doing}".pad_end(16), style: Style { color } }
}

fn waiting_line(call: Call) -> Text { "Drawing breath to {call.name}" }

fn look_line(game: Evening, call: Call?, ending: Ending?) -> Text {
  var parts: List<Text> = match game.waiting {
    some(waiting) => [waiting_line(waiting.call), call?.title else "No other call"]
    none => [call?.title else "No call"]
  }

  if call is some(tried) and game.refusal(tried) is some(refusal) { parts.push(reason(refusal)) }
  if ending is some(end) { parts.push(tally.headline(end)) }
  parts.join(" — ")
}

table reason(refusal: Refusal) -> Str {
  :not_enough_voice => "not enough voice"
  :too_soon         => "too soon"
}

fn key_line(keys: [(Str, Str)]) {
  var runs = List<Run>()
  for (key, action) in keys {
    runs.push(Run { text: key, style: Style { bold: true } })
    runs.push(Run { text: " {action}  ", style: Style { dim: true } })
  }

  ui.styled_text(runs, wraps: false)
}
