// Why a line that first_face lets through is clear of the rock. It's shorter than a tile, so it
// lies in a block of four, and these lemmas carry the fjord's faces over to block.stet and back.
part of faces

spec fn terrain_at(fjord: Fjord, x: Int, y: Int) -> Terrain {
  if x.abs() > Int.max_value() or y.abs() > Int.max_value() { return :beyond }
  fjord.at(Tile { x, y })
}

spec fn has_face(fjord: Fjord, tile: Tile, looks: Compass) -> Bool {
  if looks.is_diagonal() { return fjord.at(tile) is :slant(way) and way == looks }
  is_walled(fjord.at(tile), looks)
    and not is_walled(terrain_at(fjord, tile.x + looks.dx, tile.y + looks.dy), looks.opposite())
}

spec fn middle_of(tile: Tile, looks: Compass) -> Point {
  out = if looks.is_diagonal() { 0 } else { tile_size / 2 }
  Point {
    x: tile.x * tile_size + tile_size / 2 + looks.dx * out,
    y: tile.y * tile_size + tile_size / 2 + looks.dy * out,
  }
}

spec fn is_face_of(face: Face, tile: Tile, looks: Compass) -> Bool {
  face.looks == looks and exact(face.middle) == middle_of(tile, looks)
}

spec fn crosses(middle: Point, looks: Compass, from: Point, to: Point) -> Bool {
  (a, b) = (offset(from, middle), offset(to, middle))
  (before, after) = (a.x * looks.dx + a.y * looks.dy, b.x * looks.dx + b.y * looks.dy)
  before >= 0 and after < 0 and turn(a, b).abs() <= tile_size / 2 * (before - after)
}

spec fn is_crossed_by(face: Face, from: Vector, to: Vector) -> Bool {
  crosses(exact(face.middle), face.looks, exact(from), exact(to))
}

spec fn is_blocked_at(fjord: Fjord, tile: Tile, looks: Compass, from: Vector, to: Vector) -> Bool {
  has_face(fjord, tile, looks) and crosses(middle_of(tile, looks), looks, exact(from), exact(to))
}

spec fn is_blocked_by(fjord: Fjord, tile: Tile, from: Vector, to: Vector) -> Bool {
  any looks: Compass { is_blocked_at(fjord, tile, looks, from, to) }
}

spec fn is_beside_way(tile: Tile, from: Vector, to: Vector) -> Bool {
  tile.x * tile_size <= max(from.x, to.x)
    and min(from.x, to.x) <= (tile.x + 1) * tile_size
    and tile.y * tile_size <= max(from.y, to.y)
    and min(from.y, to.y) <= (tile.y + 1) * tile_size
}

spec fn meets_no_face(fjord: Fjord, from: Vector, to: Vector) -> Bool {
  every tile: Tile {
    if is_beside_way(tile, from, to) { not is_blocked_by(fjord, tile, from, to) }
  }
}

// A corner has the coordinates of the tile to its southeast.
spec fn shape_by(fjord: Fjord, corner: Point, east: Int, south: Int) -> Shape {
  match terrain_at(fjord, corner.x + min(east, 0), corner.y + min(south, 0)) {
    :rock => :solid
    :slant(looks) if looks.dx == east => if looks.dy == south { :near } else { :along_y }
    :slant(looks) => if looks.dy == south { :along_x } else { :far }
    else => :open
  }
}

spec fn block_at(fjord: Fjord, corner: Point) -> Block {
  Block {
    northwest: shape_by(fjord, corner, -1, -1),
    northeast: shape_by(fjord, corner, 1, -1),
    southwest: shape_by(fjord, corner, -1, 1),
    southeast: shape_by(fjord, corner, 1, 1),
  }
}

spec fn seen_from(corner: Point, point: Vector) -> Point {
  offset(exact(point), scaled(corner, tile_size))
}

spec fn is_around(corner: Point, from: Vector, to: Vector) -> Bool {
  is_within(seen_from(corner, from), tile_size) and is_within(seen_from(corner, to), tile_size)
}

// A line whose ends are both short of a limit crosses an axis short of it too.
proof fn crossing_is_short_of(limit: Int, a: Point, b: Point) {
  claim if a.y >= 0 > b.y and a.x <= limit and b.x <= limit { -turn(a, b) <= limit * (a.y - b.y) }
}

// Whether the line comes by the tile to the corner's southeast, and crosses this face of it.
spec fn hits(looks: Compass, a: Point, b: Point) -> Bool {
  middle = middle_of(Tile { x: 0, y: 0 }, looks)
  max(a.x, b.x) >= 0 and max(a.y, b.y) >= 0 and crosses(middle, looks, a, b)
}

proof fn stops_are_hits(a: Point, b: Point) {
  require is_within(a, tile_size) and is_within(b, tile_size)

  claim if a.x <= 0 < b.x and turn(a, b) <= 0 { hits(:west, a, b) } by {
    crossing_is_short_of(tile_size, Point { x: a.y, y: -a.x }, Point { x: b.y, y: -b.x })
  }

  claim if a.y <= 0 < b.y and turn(a, b) >= 0 { hits(:north, a, b) } by {
    crossing_is_short_of(tile_size, Point { x: a.x, y: -a.y }, Point { x: b.x, y: -b.y })
  }

  claim if a.x + a.y >= tile_size > b.x + b.y { hits(:southeast, a, b) } by {
    crossing_is_short_of(
      tile_size,
      Point { x: a.x, y: a.x + a.y - tile_size },
      Point { x: b.x, y: b.x + b.y - tile_size },
    )
    crossing_is_short_of(
      tile_size,
      Point { x: a.y, y: a.x + a.y - tile_size },
      Point { x: b.y, y: b.x + b.y - tile_size },
    )
  }

  // This is the same diagonal, crossed from its other side.
  claim if a.x + a.y <= tile_size < b.x + b.y { hits(:northwest, a, b) } by {
    crossing_is_short_of(
      tile_size,
      Point { x: a.x, y: tile_size - a.x - a.y },
      Point { x: b.x, y: tile_size - b.x - b.y },
    )
    crossing_is_short_of(
      tile_size,
      Point { x: a.y, y: tile_size - a.x - a.y },
      Point { x: b.y, y: tile_size - b.x - b.y },
    )
  }

  claim if a.y >= a.x and b.y < b.x and turn(a, b) <= 0 { hits(:southwest, a, b) } by {
    crossing_is_short_of(tile_size, Point { x: a.x, y: a.y - a.x }, Point { x: b.x, y: b.y - b.x })
  }

  claim if a.x >= a.y and b.x < b.y and turn(a, b) >= 0 { hits(:northeast, a, b) } by {
    crossing_is_short_of(tile_size, Point { x: a.x, y: a.x - a.y }, Point { x: b.x, y: b.x - b.y })
  }
}

spec fn mirrored_way(way: Compass, quarter: Quarter) -> Compass {
  (dx, dy) = (way.dx * quarter.east, way.dy * quarter.south)
  if dx == 0 {
    return if dy > 0 { :south } else { :north }
  }

  if dy == 0 {
    return if dx > 0 { :east } else { :west }
  }

  if dy > 0 {
    return if dx > 0 { :southeast } else { :southwest }
  }

  if dx > 0 { :northeast } else { :northwest }
}

proof fn no_face_is_hit(
  fjord: Fjord,
  corner: Point,
  quarter: Quarter,
  looks: Compass,
  from: Vector,
  to: Vector,
) {
  require meets_no_face(fjord, from, to) and is_around(corner, from, to)

  spec (a, b) =
    (mirrored(seen_from(corner, from), quarter), mirrored(seen_from(corner, to), quarter))
  claim not (shows(view_of(block_at(fjord, corner), quarter), looks) and hits(looks, a, b))

  tile = Tile { x: corner.x + min(quarter.east, 0), y: corner.y + min(quarter.south, 0) }
  way = mirrored_way(looks, quarter)
  prove if shows(view_of(block_at(fjord, corner), quarter), looks) { has_face(fjord, tile, way) }

  prove if hits(looks, a, b) { is_beside_way(tile, from, to) }
  prove if hits(looks, a, b) { crosses(middle_of(tile, way), way, exact(from), exact(to)) }
}

proof fn quarter_is_passed(
  fjord: Fjord,
  corner: Point,
  quarter: Quarter,
  from: Vector,
  to: Vector,
) {
  require meets_no_face(fjord, from, to) and is_around(corner, from, to)

  spec (a, b) = (seen_from(corner, from), seen_from(corner, to))
  claim not is_stopped_in(block_at(fjord, corner), quarter, a, b, tile_size, turn(a, b))

  stops_are_hits(mirrored(a, quarter), mirrored(b, quarter))
  no_face_is_hit(fjord, corner, quarter, :west, from, to)
  no_face_is_hit(fjord, corner, quarter, :north, from, to)
  no_face_is_hit(fjord, corner, quarter, :southeast, from, to)
  no_face_is_hit(fjord, corner, quarter, :northwest, from, to)
  no_face_is_hit(fjord, corner, quarter, :southwest, from, to)
  no_face_is_hit(fjord, corner, quarter, :northeast, from, to)
}

proof fn block_is_in_air(fjord: Fjord, corner: Point, point: Point, scale: Int) {
  require corner.x.abs() < Int.max_value() and corner.y.abs() < Int.max_value()
  require is_within(point, tile_size * scale)
    and is_air_in(block_at(fjord, corner), point, tile_size * scale)
  claim any tile: Tile {
    is_air_of(
      fjord,
      tile,
      point.x + scale * corner.x * tile_size,
      point.y + scale * corner.y * tile_size,
      scale,
    )
  }
}

proof fn faces_seal_rock(fjord: Fjord, from: Vector, to: Vector) {
  require meets_no_face(fjord, from, to) and is_in_air(fjord, from) and is_short_way(from, to)
  claim is_clear_way(fjord, from, to)

  corner = Point {
    x: min(from.x, to.x).ceil_div(tile_size),
    y: min(from.y, to.y).ceil_div(tile_size),
  }

  (block, a, b) = (block_at(fjord, corner), seen_from(corner, from), seen_from(corner, to))
  quarter_is_passed(fjord, corner, :northwest, from, to)
  quarter_is_passed(fjord, corner, :northeast, from, to)
  quarter_is_passed(fjord, corner, :southwest, from, to)
  quarter_is_passed(fjord, corner, :southeast, from, to)
  prove every along: Fraction {
    if 0 < along.part <= along.whole { is_in_air_at(fjord, from, to, along) }
  } by {
    part_of_line_is_sealed(block, a, b, along)
    block_is_in_air(fjord, corner, point_along(a, b, along), along.whole)
  }

  prove is_in_air_at(fjord, from, to, Fraction { part: 1, whole: 1 })
}
