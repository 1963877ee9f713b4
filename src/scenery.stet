// How the land and the water look. A tile is two cells wide, which makes it about square. Each kind
// of terrain has marks of its own, so that the map can be read without color.
import colors { ColorSupport }
import extra/tui { Color }
import ./fjord { Fjord, Terrain }
import ./grid { Compass, Tile }

pub type Percent = Int where 0 <= it <= 100

pub data Rgb { red: u8, green: u8, blue: u8 }

pub fn Rgb.new(red: u8, green: u8, blue: u8) -> Rgb { Rgb { red, green, blue } }

pub fn Rgb.color(self) -> Color { :rgb(@red, @green, @blue) }

pub fn Rgb.mixed(self, other: Rgb, share: Percent) -> Rgb {
  Rgb(mix(@red, other.red, share), mix(@green, other.green, share), mix(@blue, other.blue, share))
}

fn mix(from: Int, to: Int, share: Percent) -> u8 { u8((from * (100 - share) + to * share) / 100) }

const night = Rgb(10, 14, 44)
const stone = Rgb(168, 158, 150)
const cliff = Rgb(150, 100, 40)
const fence = Rgb(240, 205, 130)

// Two cells of marks, in `ink` on `paper`.
pub data Patch { marks: Text, ink: Rgb, paper: Rgb }

// A fjord as it looks at one moment, on one kind of terminal. `swell` counts up slowly, and moves
// the waves. The land stays visible even at a `dusk` of 100.
pub data Backdrop { fjord: read Fjord, swell: Int, dusk: Percent, palette: ColorSupport }

// This is inlined so that the share of the dusk is worked out once for a frame, and not for each
// tile.
pub inline fn Backdrop.patch_at(self, tile: Tile) -> Patch {
  Patch { marks, ink, paper } = sunlit_patch(@fjord, tile, @swell)

  // With 16 colors, a fence that's dimmed by the dusk would be rounded to its ground's color.
  stays_lit = @palette is :ansi16 and @fjord.at(tile) is :pen
  Patch {
    marks,
    ink: if stays_lit { ink } else { ink.mixed(night, @dusk * 2 / 5) },
    paper: paper.mixed(night, @dusk / 2),
  }
}

// The cliff below a ledge is drawn on the tile to its south.
pub fn shows_cliff(fjord: Fjord, tile: Tile) -> Bool {
  fjord.at(tile) is :water | :ravine and fjord.has_footing(tile.toward(:north))
}

fn sunlit_patch(fjord: Fjord, tile: Tile, swell: Int) -> Patch {
  terrain = fjord.at(tile)
  paper = ground_color(terrain)
  if shows_cliff(fjord, tile) { return Patch { marks: "▀▀", ink: cliff, paper } }

  match terrain {
    :water => Patch { marks: waves(tile, swell), ink: Rgb(80, 140, 190), paper }
    :ledge => Patch { marks: grass(tile), ink: Rgb(120, 165, 90), paper }
    :pen => Patch { marks: "┼┼", ink: fence, paper }
    :ravine => Patch { marks: "░░", ink: cliff, paper }
    :rock if is_buried(fjord, tile) => Patch { marks: crags(tile), ink: stone, paper }
    :rock => Patch { marks: "██", ink: stone, paper }
    :slant(looks) => {
      in_front = fjord.at(Tile { x: tile.x, y: tile.y + looks.dy })
      Patch { marks: wedge(looks), ink: stone, paper: ground_color(in_front) }
    }
    :beyond => Patch { marks: "  ", ink: paper, paper }
  }
}

// These are far enough from gray to keep their hues on a terminal that has 256 colors.
table ground_color(terrain: Terrain) -> Rgb {
  :water                        => Rgb(20, 70, 125)
  :ledge                        => Rgb(36, 112, 30)
  :pen                          => Rgb(140, 100, 45)
  :ravine                       => Rgb(16, 12, 16)
  :rock or :slant(_) or :beyond => Rgb(104, 98, 100)
}

table wedge(looks: Compass) -> Str {
  :northwest => "▗▟"
  :northeast => "▙▖"
  :southeast => "▛▘"
  else       => "▝▜"
}

fn is_buried(fjord: Fjord, tile: Tile) -> Bool {
  Compass.all.all(way => way.is_diagonal() or fjord.at(tile.toward(way)) is :rock | :beyond)
}

// A number that looks random, but is always the same for a tile.
fn scatter(tile: Tile) -> Int {
  (tile.x * 37 + tile.y * 101 + tile.x * tile.x * tile.y * 13) % 97
}

table wave_marks(phase: Int) -> Str {
  0    => "~ "
  1    => "~~"
  2    => " ~"
  else => "  "
}

fn waves(tile: Tile, swell: Int) -> Str { wave_marks((scatter(tile) + swell) % 23) }

fn grass(tile: Tile) -> Str {
  match scatter(tile) % 17 {
    0 => `" `
    1 => " ,"
    else => "  "
  }
}

fn crags(tile: Tile) -> Str {
  if scatter(tile) % 6 == 0 { `/\` } else { "  " }
}
