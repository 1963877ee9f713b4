import colors { ColorSupport }
import ./forecast { Forecast }
import ./helpers { aim_at, aimed, evening_on, wait }
import ./tint { Tint }

const direct_color = Tint.direct.on_map
const echo_color = Tint.echo.on_map

fn picture(game: Evening, palette: ColorSupport = :true_color) -> Frame {
  var frame = Frame.new((80, 20))
  draw(edit frame, game, palette)
  frame
}

fn look_picture(game: Evening, call: Call?, palette: ColorSupport = :true_color) -> Frame {
  var frame = Frame.new((80, 20))
  draw(edit frame, game, palette, Forecast(game, call).walks)
  frame
}

fn after_shout(level: Int, ticks: Int) -> Evening {
  var game = Evening.new(levels.all[level])
  game.call(:shout)
  wait(edit game, ticks)
  game
}

fn is_braille(char: Char) -> Bool { char is '⠁'..='⣿' }

// The run of cells in this row that has the mark, and the column where the mark is.
fn find_drawn(game: Evening, row: Int, mark: Str) -> (tui.Run, Int)? {
  frame = picture(game)
  (before, some(_)) = frame.text().lines()[row].cut_text(mark) else return none
  (try frame.runs()[row].first_where(run => run.text.contains(mark)), tui.display_width(before))
}

// The marks on a tile. Each is followed by Y if it's yellow, P if it's pink and _ if it's
// underlined.
fn marks_at(frame: Frame, x: Int, y: Int) -> Text {
  var marks = "", column = 0
  for run in frame.runs()[y] {
    for char in run.text.chars {
      if column / 2 == x and char != ' ' {
        marks.push_char(char)
        if run.style.color == direct_color.color() { marks.push('Y') }
        if run.style.color == echo_color.color() { marks.push('P') }
        if run.style.underline { marks.push('_') }
      }

      column += tui.display_width("{char}")
    }
  }

  marks
}

// The boat and the goats

test "the boat and each goat are drawn on their rows" {
  lines = picture(Evening.new(levels.home_water)).text().lines()
  expect lines[16].contains("🚣")
  expect lines[5].contains("A") and lines[6].contains("🐐")
  expect lines.sum(line => line.count("🐐")) == 3
}

test "the boat and a goat are drawn in their columns, at two cells to a tile" {
  game = Evening.new(levels.home_water)
  expect find_drawn(game, 16, "🚣")?.1 == 36 and find_drawn(game, 8, "🐐")?.1 == 22
}

test "a goat that's home is still drawn once" {
  game = after_shout(0, 100)
  expect game.herd.home == [0] and picture(game).text().count("🐐") == 3
}

test "a goat that's home is drawn on the pen's first tile, and not where it came in" {
  var game = Evening.new(levels.home_water)
  game.call(:murmur)
  wait(edit game, 100)
  expect game.herd.home == [0] and game.herd.goats[0].tile == Tile { x: 18, y: 11 }
  expect marks_at(picture(game), 17, 11) == "🐐" and marks_at(picture(game), 18, 11) == "┼┼"
}

// Labels

test "an arrow points the way that it stands for" {
  expect Compass.all.map(way => arrow(way)).join("") == "↑↗→↘↓↙←↖"
}

test "a goat's label shows where it's going" {
  expect picture(after_shout(0, 25)).text().contains("A↓")
}

test "a goat's label is yellow for a call, and pink for an echo" {
  (level, label, color) = each((0, "A↓", direct_color), (1, "A↑", echo_color))
  game = after_shout(level, 44)
  row = game.herd.goats[0].tile.y - 1
  expect find_drawn(game, row, label)?.0.style.color == color.color()
}

test "goats that share a tile are labeled with their number" {
  var game = evening_on(".....\n..A..\n..B..\n~~~~~\n~~@~~")
  game.call(:shout)
  wait(edit game, 30)
  expect find_drawn(game, 1, "2↓")?.1 == 4
}

test "goats that share a tile are labeled even if the boat or a goat is just above them" {
  (map, aim, row, label, column) = each(
    ("~~@~~\n..A..\n..B..\n.....", 180, 2, "2↑", 4),
    ("..A..\n..B..\n..C..\n~~@~~", 0, 2, "2↓", 2),
  )
  var game = evening_on(map)
  aim_at(edit game, aim)
  game.call(:shout)
  wait(edit game, 15)
  expect find_drawn(game, row, label)?.1 == column
}

// The boat is on a pond, with a pen beside it, so the goats bunch up on every side of both.
test "wherever the goats go, each one that's out has its initial or its crowd's size showing" (
  places: [u8; 5],
  turns: [u8; 6],
) {
  var marks = ".......\n.......\n.......\n...@...\n...==..\n.......\n.......".char_list()
  for i, place in places {
    free = List.filled_by(marks.size, at => Int(at)).filter(at => marks[at] == '.')
    marks[free[place % free.size]] = goat.Name.all[i].initial
  }

  var game = evening_on(marks.map(mark => "{mark}").join(""))
  for count in turns {
    aim_at(edit game, game.aim + 15 * Int(count % 24))
    game.call(:murmur)
    wait(edit game, 15)

    labels = game.herd.strays().group_by(stray => stray.tile).map((_, crowd) => {
      if crowd.size > 1 { "{crowd.size}" } else { "{crowd[0].name.initial}" }
    })

    shown = picture(game).text().char_list().filter(char => char is 'A'..='Z' | '0'..='9')
    expect shown.map(char => "{char}").sorted() == labels.sorted()
  }
}

// The aim and the calls

test "the aim is dotted, and leaves the cliffs whole" {
  var game = Evening.new(levels.home_water)
  cliffs = picture(game).text().count("▀")
  aim_at(edit game, 15 * each(1..8))
  expect picture(game).text().contains("•") and picture(game).text().count("▀") == cliffs
}

fn rows_with_calls(game: Evening) -> List<Int> {
  lines = picture(game).text().lines()
  List.filled_by(lines.size, row => Int(row)).filter(row => lines[row].char_list().any(is_braille))
}

test "a call is drawn as an arc that moves away from the boat" {
  expect rows_with_calls(Evening.new(levels.home_water)).is_empty()
  expect rows_with_calls(after_shout(0, 6)) == [13]
  expect rows_with_calls(after_shout(0, 18)) == [7]
}

test "an arc is yellow until it's reflected, and then pink" {
  (ticks, color) = each((4, direct_color), (10, echo_color))
  var game = evening_on("#####\n~~~~~\n~~~~~\n~~~~~\n~~@~~\nA~~~~")
  game.call(:shout)
  wait(edit game, ticks)
  dots = picture(game).runs().flatten().filter(run => run.text.char_list().any(is_braille))
  expect not dots.is_empty() and dots.all(run => run.style.color == color.color())
}

// The dusk

fn first_patch(game: Evening) -> scenery.Patch {
  backdrop_of(game, :true_color).patch_at(Tile { x: 0, y: 0 })
}

test "the light that a look costs darkens the land, as if the time had passed" {
  var looked = evening_on("A\n@"), waited = evening_on("A\n@")
  looked.look()
  wait(edit waited, 125)
  expect first_patch(looked) == first_patch(waited)
  expect first_patch(looked) != first_patch(evening_on("A\n@"))
}

// A look's trails

test "a trail is yellow for a call and pink for an echo, and ends in the goat's initial" {
  frame = look_picture(Evening.new(levels.home_water), :shout)
  expect [6, 7, 8, 9, 10, 11].map(y => marks_at(frame, 18, y))
    == ["🐐", "↓Y", "↓Y", "↓Y", "↓Y", "aY_"]

  // Bruse's label hides his first step.
  expect [8, 7, 6, 5, 4, 3].map(y => marks_at(frame, 11, y)) == ["🐐", "B", "↑P", "↑P", "↑P", "bP_"]
}

test "a tile that's retraced shows both the call and the echo" {
  frame = look_picture(aimed(levels.home_water, 45), :shout)
  expect [7, 8, 9, 10, 11].map(y => marks_at(frame, 35 - y, y))
    == ["↙Y", "↙Y", "cP_↙Y", "↗P↙Y", "↙Y"]
}

test "a goat that would come back to its tile is still drawn as a goat" {
  var game = aimed(levels.home_water, 45)
  game.call(:shout)
  wait(edit game, 60)
  frame = look_picture(game, none)
  expect marks_at(frame, 26, 9) == "🐐" and marks_at(frame, 26, 8) == "CY↙Y"
  expect marks_at(frame, 25, 10) == "↗P↙Y" and not frame.text().contains("c")
}

test "goats that would finish together are counted, but not one that's home already" {
  var game = evening_on("A\nB\n.\n.\nC\n=\n@")
  expect marks_at(look_picture(game, :murmur), 0, 5) == "3Y_"
  game.call(:murmur)
  wait(edit game, 15)
  expect marks_at(look_picture(game, none), 0, 5) == "🐐"

  // This pen's first stall isn't where the goats come in.
  game = evening_on("~A\n~B\n~.\n~.\n~C\n==\n~@")
  game.call(:murmur)
  wait(edit game, 15)
  expect marks_at(look_picture(game, none), 1, 5) == "2Y_"
}

test "a goat's initial shows where it would finish, though another goat's trail crosses there" {
  var game = evening_on("A\n.\nB\n.\n.\n.\n.\n.\n.\n.\n@")
  frame = look_picture(game, :murmur)
  expect marks_at(frame, 0, 5) == "aY_" and marks_at(frame, 0, 7) == "bY_"
}

test "trails change only their own tiles, and never a goat, a label or the boat" {
  var game = after_shout(each(0..levels.all.size), each(0, 45))
  aim_at(edit game, each(0, 15, 45, 315))
  (plain, looked) = (picture(game), look_picture(game, :shout))
  trodden = Forecast(game, :shout).walks.flat_map(walk => walk.steps.map(step => step.to))
  for tile in map_tiles() {
    (before, after) = (marks_at(plain, tile.x, tile.y), marks_at(looked, tile.x, tile.y))
    is_taken = before.char_list().first() is some('🐐' | '🚣' | 'A'..='E' | '2'..='5')
    expect (after == before) == (is_taken or not trodden.has(tile))
  }
}

// Colors on each kind of terminal

const palettes: List<ColorSupport> = [:ansi16, :ansi256, :true_color]

// The frame as a terminal with this palette shows it, with each color rounded to one that it has.
fn on_terminal(frame: Frame, palette: ColorSupport) -> Frame {
  var display = tui.Display.new(tui.Modes { palette }), terminal = tui.Pane.new(80, 20, 0)
  _ = terminal.push(display.draw(frame).bytes)
  terminal.frame(0)
}

// The marks that have the color of their background. Grass, waves and crags may, and so may a solid
// block of rock, which has no background showing.
fn hidden_marks(frame: Frame) -> List<Char> {
  frame.runs()
    .flatten()
    .filter(run => run.style.color == run.style.background)
    .flat_map(run => run.text.char_list())
    .filter(mark => mark is not ' ' | '"' | ',' | '~' | '/' | '\\' | '█')
}

fn in_16_colors(game: Evening) -> Frame { on_terminal(picture(game, :ansi16), :ansi16) }

test "with 16 colors, the aim's sides show, over land and over water" {
  (level, aim, dots) = each((0, 0, 18), (3, 90, 33))
  game = aimed(levels.all[level], aim)
  frame = in_16_colors(game)
  expect frame.text().count("·") == dots and hidden_marks(frame) == []
}

test "with 16 colors, a shout and its echoes show until the last has gone" {
  var game = after_shout(0, 0)
  while not game.rays.is_empty() {
    expect hidden_marks(in_16_colors(game)).filter(is_braille) == []
    game.tick()
  }

  expect 3 * ticks_per_second < game.now < 4 * ticks_per_second
}

test "with 16 colors, the fence shows at dusk" {
  seconds_left = each(89, 7)
  var game = Evening.new(levels.home_water)
  wait(edit game, game.light() - seconds_left * ticks_per_second)
  frame = in_16_colors(game)
  expect frame.text().contains("┼") and not hidden_marks(frame).has('┼')
}

// A look takes five seconds of light, so it's a quick way to any part of the evening.
test "on any terminal, map and hour, all that's drawn differs from its background" (
  level: u8,
  looks: u8,
  strokes: [Compass; 4],
  calls: [(u8, Call, u8); 2],
) {
  var game = Evening.new(levels.all[level % levels.all.size])
  for _ in 0..looks % 60 { game.look() }
  for way in strokes {
    game.row(way)
    wait(edit game, 3)
  }

  for (turns, call, ticks) in calls {
    aim_at(edit game, game.aim + 15 * Int(turns % 24))
    game.call(call)
    wait(edit game, ticks % 100)
  }

  for palette in palettes {
    expect hidden_marks(on_terminal(picture(game, palette), palette)) == []
    expect hidden_marks(on_terminal(look_picture(game, :shout, palette), palette)) == []
  }
}

// An evening on this map at each step of the dusk, from full light to nightfall.
fn every_dusk(map: Str) -> List<Evening> {
  var game = evening_on(map), evenings: List<Evening> = [game]
  while game.ending() is none {
    wait(edit game, game.full_light / 20)
    evenings.push(game)
  }

  evenings
}

test "on any terminal and map, the scenery, a trail and a label show until nightfall" {
  palette = each(palettes)
  for game in every_dusk(levels.all[each(0..levels.all.size)].map) {
    expect hidden_marks(on_terminal(picture(game, palette), palette)) == []

    // A label can be on any tile, even the rock.
    for ink in [direct_color, echo_color, white] {
      var frame = Frame.new((80, 20))
      for tile in map_tiles() {
        draw_on_tile(edit frame, backdrop_of(game, palette), tile, "A↑", ink)
      }

      expect hidden_marks(on_terminal(frame, palette)) == []
    }
  }
}

// Each kind of ground that a call can cross is on the top row.
const grounds = "~.=:\n@A~~"

// The colors that a terminal gives to dots of this ink, on each ground, at each hour and at each
// glow.
fn dot_styles(ink: Rgb, palette: ColorSupport) -> List<Style> {
  var styles = List<Style>()
  for game in every_dusk(grounds) {
    for glow in 0..=100 {
      var frame = Frame.new((8, 1))
      for x in 0..4 {
        dot = Dot { position: faces.center_of(Tile { x, y: 0 }), mark: "•", ink, glow }
        draw_dot(edit frame, backdrop_of(game, palette), dot)
      }

      var terminal = tui.Pane.new(8, 1, 0)
      _ = terminal.push(tui.format_runs(frame.runs()[0], palette).bytes)
      styles.extend(terminal.row(0).filter(run => run.text.contains("•")).map(run => run.style))
    }
  }

  styles
}

test "on any terminal, however faint a dot is, it shows, and no echo has a direct call's color" {
  palette = each(palettes)
  (direct, echo) = (dot_styles(direct_color, palette), dot_styles(echo_color, palette))
  styles = direct + echo + dot_styles(white, palette)
  expect styles.size == 3 * 21 * 101 * 4
  expect styles.first_where(style => style.color == style.background) == none

  direct_colors = Set.of(direct.map(style => style.color))
  expect echo.first_where(style => direct_colors.has(style.color)) == none
}
