// Lays out each screen. controls.stet has its keys, and wording.stet and tally.stet its words.
import colors { ColorSupport }
import extra/term_ui as ui
import extra/tui { Run, Style }
import ./app { App, Stage, Tally }
import ./controls { Legend }
import ./evening { Call, Evening }
import ./forecast { Forecast }
import ./levels
import ./scene
import ./tally
import ./wording

// The map has one line above it and three below.
const screen_columns = 2 * levels.map_width
const screen_rows = levels.map_height + 4

// This runs again after every key or timer, so it changes the state only inside a handler.
pub fn show(edit app: App, palette: ColorSupport) {
  // Whatever happens in a look, no time passes, no more light goes and no goat hears or moves.
  // While it stays open, no voice is spent and no call is sent.
  claim if old app.stage is :looking(_) {
    app.game.herd == old app.game.herd
      and app.game.now == old app.game.now
      and app.game.dark_at == old app.game.dark_at
  }

  claim if old app.stage is :looking(_) and app.stage is :looking(_) {
    app.game.voice == old app.game.voice and app.game.rays == old app.game.rays
  }

  // Play or a look is quit only by y at the question, or from the notice about the terminal's size.
  claim before ui.quit() {
    old app.stage is :choosing | :paused | :tally(_)
      or (old app.stage is :asking_to_quit(_) and ui.is_pressed(:char('y')) returned true)
      or is_too_small returned true
  }

  // Asking that question, waiting at it and taking it back change nothing else.
  claim if old app.stage is :asking_to_quit(_) or app.stage is :asking_to_quit(_) {
    app.game == old app.game
      and app.level_index == old app.level_index
      and without_question(app.stage) == without_question(old app.stage)
  }

  ui.with_size((columns, rows) => {
    if is_too_small(columns, rows) {
      // The evening's timer isn't running here, so no daylight is lost.
      ui.text(wording.too_small_notice((screen_columns, screen_rows), (columns, rows)))
      controls.quit_at_q()
    } else {
      margin = ((columns - screen_columns) / 2, (rows - screen_rows) / 2)
      ui.column(padding: margin, () => screen(edit app, palette))
    }
  })
}

spec fn without_question(stage: Stage) -> Stage {
  match stage {
    :asking_to_quit(none) => :playing
    :asking_to_quit(some(look)) => :looking(look)
    else => stage
  }
}

fn is_too_small(columns: Int, rows: Int) -> Bool {
  claim result == (columns < 80 or rows < 24)

  columns < screen_columns or rows < screen_rows
}

fn screen(edit app: App, palette: ColorSupport) {
  status_line(app)
  match app.stage {
    :looking(look) | :asking_to_quit(some(look)) => show_look(app.game, look.call, palette)
    else => show_evening(app, palette)
  }

  match app.stage {
    :choosing => menu_dialog(edit app)
    :playing => {
      key_line(controls.play_legend)
      controls.in_play(edit app)
    }
    :paused => {
      key_line(controls.pause_legend)
      controls.in_pause(edit app)
    }
    :looking(_) => {
      key_line(controls.look_legend)
      controls.in_look(edit app)
    }
    :asking_to_quit(_) => quit_dialog(edit app)
    :tally(shown) => tally_dialog(edit app, shown)
  }
}

fn show_evening(app: App, palette: ColorSupport) {
  ui.canvas(
    height: :fixed(levels.map_height),
    (edit frame) => scene.draw(edit frame, app.game, palette),
  )
  ui.styled_text(app.game.herd.goats.map(goat => wording.goat_status(app.game, goat)), wraps: false)
  if app.game.waiting is some(waiting) {
    ui.label(wording.waiting_line(waiting.call), style: Style { bold: true })
  } else {
    ui.label(app.level().hint, style: Style { italic: true })
  }
}

// The forecast is worked out afresh each time, so it can't be out of date.
fn show_look(game: Evening, call: Call?, palette: ColorSupport) {
  foreseen = Forecast(game, call)
  ui.canvas(height: :fixed(levels.map_height), (edit frame) => {
    scene.draw(edit frame, game, palette, foreseen.walks)
  })

  ui.styled_text(
    foreseen.walks.map(walk => wording.walk_status(game.herd.fjord, walk)),
    wraps: false,
  )
  ui.label(wording.look_line(game, call, foreseen.ending), style: Style { bold: true })
}

fn menu_dialog(edit app: App) {
  ui.dialog("menu", "Calling the Goats Home", width: :fixed(66), () => {
    ui.column(gap: 1, padding: (2, 1), () => {
      ui.text(wording.introduction)
      chosen = ui.list(
        "evenings",
        levels.all.size,
        app.level_index,
        height: :fixed(levels.all.size),
        i => ui.label(" {i + 1}. {levels.all[i].title}"),
      )
      if chosen != app.level_index { app.choose(chosen) }
      key_line(controls.menu_legend)
    })

    controls.at_menu(edit app)
  })
}

fn quit_dialog(edit app: App) {
  ui.dialog("quit", "Quit the game?", width: :fixed(30), () => {
    ui.column(padding: (2, 1), () => key_line(controls.question_legend))
    controls.at_question(edit app)
  })
}

fn tally_dialog(edit app: App, shown: Tally) {
  ui.dialog("tally", "The evening's tally", width: :fixed(52), () => {
    ui.column(gap: 1, padding: (2, 1), () => {
      ui.label(tally.headline(shown.ending), style: Style { bold: true })
      ui.text(tally.goat_lines(app.game).join("\n"))
      ui.text(tally.totals(app.game).join("\n"))
      key_line(controls.tally_legend(app))
    })

    controls.at_tally(edit app, shown)
  })
}

fn status_line(app: App) {
  ui.row(gap: 2, () => {
    ui.label("{app.level_index + 1}. {app.level().title}", style: Style { bold: true })
    ui.spacer()
    ui.label(wording.voice_left(app.game), style: Style { color: :yellow })
    ui.label(wording.light_left(app.game), style: Style { color: :cyan })
  })
}

fn key_line(legend: Legend) {
  var runs = List<Run>()
  for (key, action) in legend {
    runs.push(Run { text: key, style: Style { bold: true } })
    runs.push(Run { text: " {action}  ", style: Style { dim: true } })
  }

  ui.styled_text(runs, wraps: false)
}
