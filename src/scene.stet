// Draws an evening on the map: the scenery, and then the aim, the calls, a look's trails, the goats
// and the boat.
import colors { ColorSupport }
import extra/tui { Frame, Style }
import ./evening { Call, Evening, ticks_per_second }
import ./faces { Vector, tile_size }
import ./forecast { Walk }
import ./goat { Goat, Step }
import ./grid { Compass, Tile }
import ./levels { map_height, map_width }
import ./scenery { Backdrop, Percent, Rgb }
import ./sound { Ray }
import ./tint { tint_for }

const white = Rgb(255, 255, 255)

// A mark that's drawn in the air. `glow` is the share of its color that's ink, and the rest is the
// ground's.
data Dot { position: Vector, mark: Str, ink: Rgb, glow: Percent }

const aim_middle_glow = 80
const aim_side_glow = 55

// A call fades toward this glow as its strength runs out.
const spent_call_glow = 50

// A braille character has two columns of four dots. This has each one's bit, by row and column.
const dot_bits: [[u32; 2]; 4] = [[0x01, 0x08], [0x02, 0x10], [0x04, 0x20], [0x40, 0x80]]
const blank_braille: u32 = 0x2800
const dot_size = tile_size / 4

pub table arrow(way: Compass) -> Str {
  :north     => "↑"
  :northeast => "↗"
  :east      => "→"
  :southeast => "↘"
  :south     => "↓"
  :southwest => "↙"
  :west      => "←"
  :northwest => "↖"
}

pub fn draw(edit frame: Frame, game: Evening, palette: ColorSupport, walks: [Walk] = []) {
  backdrop = backdrop_of(game, palette)
  draw_scenery(edit frame, backdrop)
  if game.ending() is none { draw_aim(edit frame, backdrop, game) }
  draw_calls(edit frame, backdrop, game.rays)
  draw_trails(edit frame, backdrop, walks)
  draw_goats(edit frame, backdrop, game)
  draw_on_tile(edit frame, backdrop, game.boat, "🚣", white)
}

// The light fades in steps, so that most frames leave the scenery as it was.
fn backdrop_of(game: Evening, palette: ColorSupport) -> Backdrop {
  dusk = Percent((game.full_light - game.light()) * 20 / game.full_light * 5)
  Backdrop { fjord: game.herd.fjord, swell: game.now / ticks_per_second, dusk, palette }
}

fn draw_scenery(edit frame: Frame, backdrop: Backdrop) {
  for y in 0..map_height {
    for x in 0..map_width {
      patch = backdrop.patch_at(Tile { x, y })
      style = Style { color: patch.ink.color(), background: patch.paper.color() }
      frame.put(2 * x, y, patch.marks, style)
    }
  }
}

fn style_on(backdrop: Backdrop, tile: Tile, ink: Rgb) -> Style {
  Style { color: ink.color(), background: backdrop.patch_at(tile).paper.color(), bold: true }
}

fn draw_on_tile(edit frame: Frame, backdrop: Backdrop, tile: Tile, marks: Str, ink: Rgb) {
  frame.put(2 * tile.x, tile.y, marks, style_on(backdrop, tile, ink))
}

fn cell_of(point: Vector) -> (Int, Int) { (point.x.floor_div(tile_size / 2), point.tile().y) }

// A terminal rounds each color to one that it has. A dot that's any fainter than this could take
// the color of its background, or an echo that of a direct call.
table faintest_glow(palette: ColorSupport) -> Percent {
  :true_color => 50
  :ansi256    => 60
  else        => 100
}

// Draws in the cell that has the dot's position, unless that would nick the outline of the rock.
fn draw_dot(edit frame: Frame, backdrop: Backdrop, dot: Dot) {
  tile = dot.position.tile()
  if backdrop.fjord.at(tile) is :rock | :slant(_) | :beyond { return }
  paper = backdrop.patch_at(tile).paper
  color = paper.mixed(dot.ink, max(dot.glow, faintest_glow(backdrop.palette)))
  (column, row) = cell_of(dot.position)
  frame.put(column, row, dot.mark, Style { color: color.color(), background: paper.color() })
}

// Dots show where the middle of a shout would go, as far as the end of its first echo. Fainter ones
// show its sides, so that the player can tell which goats would hear it directly.
fn draw_aim(edit frame: Frame, backdrop: Backdrop, game: Evening) {
  rays = sound.arc(game.boat, game.aim, Call.shout.strength)
  for side in [rays[0], rays[rays.size - 1]] {
    for ray in aim_dots(game, side, 0) {
      dot = Dot { position: ray.position, mark: "·", ink: white, glow: aim_side_glow }
      draw_dot(edit frame, backdrop, dot)
    }
  }

  // Where an echo comes back the same way, the direct call is drawn over it.
  for ray in reverse aim_dots(game, rays[rays.size / 2], 1) {
    draw_dot(edit frame, backdrop, tinted_dot(ray, "•", aim_middle_glow))
  }
}

fn tinted_dot(ray: Ray, mark: Str, glow: Percent) -> Dot {
  Dot { position: ray.position, mark, ink: tint_for(ray.is_echo()).on_map, glow }
}

// There are none on a cliff, where a dot would look like a gap.
fn aim_dots(game: Evening, start: Ray, max_reflections: Int) -> List<Ray> {
  fjord = game.herd.fjord
  start.course(fjord)
    .chunks(3)
    .map(part => part[0])
    .filter(
      ray => ray.reflections <= max_reflections
        and not scenery.shows_cliff(fjord, ray.position.tile())
    )
}

// Each ray is a braille dot. A cell has only one color, so its strongest ray chooses that.
fn draw_calls(edit frame: Frame, backdrop: Backdrop, rays: [Ray]) {
  var cells = Map<(Int, Int), (u32, Ray)>()
  for ray in rays {
    edit cell = cells.get_or_insert(cell_of(ray.position), (blank_braille, ray))
    dot_row = ray.position.y.floor_div(dot_size).floor_mod(4)
    cell.0 |= dot_bits[dot_row][ray.position.x.floor_div(dot_size).floor_mod(2)]
    if ray.strength > cell.1.strength { cell.1 = ray }
  }

  for _, (code, ray) in cells {
    braille = "{Char.of(code) else panic("every set of dots is a character")}"
    glow = min(spent_call_glow + ray.strength, 100)
    draw_dot(edit frame, backdrop, tinted_dot(ray, braille, glow))
  }
}

// A trail is made of arrows, so that it can be told from the aim's dots even without color.
fn draw_trails(edit frame: Frame, backdrop: Backdrop, walks: [Walk]) {
  for tile, steps in walks.flat_map(walk => copy walk.steps).group_by(step => step.to) {
    finishers = walks.filter(walk => walk.finish == tile and not walk.steps.is_empty())
    draw_trail_tile(edit frame, backdrop, steps, finishers)
  }
}

// The first cell shows who finishes on this tile, underlined so that a count isn't taken for a
// label, or else a step onto it. Goats often come back along an echo, so the second cell has a step
// of the other kind, if there is one.
fn draw_trail_tile(edit frame: Frame, backdrop: Backdrop, steps: [Step], finishers: [Walk]) {
  first = finishers.last()?.steps.last() else steps[steps.size - 1]
  mark = match finishers {
    [] => "{arrow(first.lure.from)}"
    [walk] => "{walk.name.initial.lower_ascii()}"
    else => "{finishers.size}"
  }

  tile = first.to
  style = style_on(backdrop, tile, tint_for(first.lure.is_echo).on_map)
  frame.put(2 * tile.x, tile.y, mark, Style { ..style, underline: not finishers.is_empty() })
  if steps.last_where(step => step.lure.is_echo != first.lure.is_echo)?.lure is some(lure) {
    other_style = style_on(backdrop, tile, tint_for(lure.is_echo).on_map)
    frame.put(2 * tile.x + 1, tile.y, arrow(lure.from), other_style)
  } else {
    frame.put(2 * tile.x + 1, tile.y, " ", style)
  }
}

fn draw_goats(edit frame: Frame, backdrop: Backdrop, game: Evening) {
  strays = game.herd.strays()
  goat_tiles = strays.map(stray => stray.tile) + full_stalls(game)
  for tile in goat_tiles { draw_on_tile(edit frame, backdrop, tile, "🐐", white) }

  var taken = goat_tiles + [game.boat]
  for tile, crowd in strays.group_by(stray => stray.tile) {
    place = label_place(tile, strays, taken)
    draw_label(edit frame, backdrop, place, crowd)
    taken.push(place)
  }
}

// Goats that are home each get a stall, so that they can be counted at a glance.
fn full_stalls(game: Evening) -> List<Tile> {
  var stalls = map_tiles().filter(tile => game.herd.fjord.at(tile) is :pen)
  stalls.truncate(game.herd.home.size)
  stalls
}

fn map_tiles() -> List<Tile> {
  List.filled_by(map_width * map_height, i => Tile { x: i % map_width, y: i / map_width })
}

// A label goes above its goat. If there's no room there, it takes the nearest free tile that isn't
// above another goat, and in a tie the lowest.
fn label_place(goat_tile: Tile, strays: [Goat], taken: [Tile]) -> Tile {
  above = goat_tile.toward(:north)
  if above.y >= 0 and not taken.has(above) { return above }

  kept = strays.map(stray => stray.tile.toward(:north))
  free = map_tiles().filter(tile => not taken.has(tile) and not kept.has(tile))
  free.min_by(tile => {
    (dx, dy) = (tile.x - goat_tile.x, tile.y - goat_tile.y)
    (dx * dx + dy * dy, -dy)
  }) else panic("a herd is too small to fill the map")
}

// A label has a goat's initial, or the number of goats on its tile, and the way that it, or the
// last of them, wants to go.
fn draw_label(edit frame: Frame, backdrop: Backdrop, place: Tile, crowd: [Goat]) {
  stray = crowd[crowd.size - 1]
  who = if crowd.size > 1 { "{crowd.size}" } else { "{stray.name.initial}" }
  if stray.lure() is some(lure) {
    ink = tint_for(lure.is_echo).on_map
    draw_on_tile(edit frame, backdrop, place, "{who}{arrow(lure.from)}", ink)
  } else {
    draw_on_tile(edit frame, backdrop, place, "{who} ", white)
  }
}
