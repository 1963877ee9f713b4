// Why a line that starts in the air and crosses no face stays in the air, in a block of four tiles.
//
// Points are measured from the corner that the tiles share. Seen from there, each tile has one of
// six shapes, and which faces a line crosses depends only on where its ends are, and on which side
// it passes the corner. That leaves few enough cases for the prover to try them all.
part of faces

spec data Point { x: Int, y: Int }

spec fn exact(point: Vector) -> Point { Point { x: point.x, y: point.y } }

spec fn offset(point: Point, origin: Point) -> Point {
  Point { x: point.x - origin.x, y: point.y - origin.y }
}

// Its sign says on which side the line from `a` to `b` passes the origin.
spec fn turn(a: Point, b: Point) -> Int { a.x * b.y - a.y * b.x }

// Each of the four tiles is mirrored so that it lies to the corner's southeast.
table Quarter | east: Int | south: Int {
  northwest   | -1        | -1
  northeast   | 1         | -1
  southwest   | -1        | 1
  southeast   | 1         | 1
}

spec fn mirrored(point: Point, quarter: Quarter) -> Point {
  Point { x: point.x * quarter.east, y: point.y * quarter.south }
}

// Where a tile's rock is: nowhere, everywhere, or in the half that's by the corner, away from it,
// along the x axis or along the y axis.
type Shape = open | solid | near | far | along_x | along_y

// What the mirrored tile has, and what's across each axis from it.
spec data View { shape: Shape, across_y_axis: Shape, across_x_axis: Shape }

spec data Block { northwest: Shape, northeast: Shape, southwest: Shape, southeast: Shape }

spec fn shape_in(block: Block, is_east: Bool, is_south: Bool) -> Shape {
  if is_south {
    if is_east { block.southeast } else { block.southwest }
  } else {
    if is_east { block.northeast } else { block.northwest }
  }
}

spec fn view_of(block: Block, quarter: Quarter) -> View {
  (is_east, is_south) = (quarter.east > 0, quarter.south > 0)
  View {
    shape: shape_in(block, is_east, is_south),
    across_y_axis: shape_in(block, not is_east, is_south),
    across_x_axis: shape_in(block, is_east, not is_south),
  }
}

spec fn is_air(shape: Shape, point: Point, size: Int) -> Bool {
  point.x >= 0 and point.y >= 0 and match shape {
    :open => true
    :solid => false
    :near => point.x + point.y >= size
    :far => point.x + point.y <= size
    :along_x => point.y >= point.x
    :along_y => point.x >= point.y
  }
}

spec fn walls_x_axis(shape: Shape) -> Bool { shape is :solid | :near | :along_x }

spec fn walls_y_axis(shape: Shape) -> Bool { shape is :solid | :near | :along_y }

// Whether the mirrored tile has a face that looks this way. Its far sides are out of reach.
spec fn shows(view: View, looks: Compass) -> Bool {
  match looks {
    :west => walls_y_axis(view.shape) and not walls_y_axis(view.across_y_axis)
    :north => walls_x_axis(view.shape) and not walls_x_axis(view.across_x_axis)
    :southeast => view.shape is :near
    :northwest => view.shape is :far
    :southwest => view.shape is :along_x
    :northeast => view.shape is :along_y
    :east | :south => false
  }
}

// Whether one of the tile's faces stops the line from `a` to `b`. `side` has the sign of its turn.
spec fn stops(view: View, a: Point, b: Point, size: Int, side: Int) -> Bool {
  (shows(view, :west) and a.x <= 0 < b.x and side <= 0)
    or (shows(view, :north) and a.y <= 0 < b.y and side >= 0)
    or (shows(view, :southeast) and a.x + a.y >= size > b.x + b.y)
    or (shows(view, :northwest) and a.x + a.y <= size < b.x + b.y)
    or (shows(view, :southwest) and a.y >= a.x and b.y < b.x and side <= 0)
    or (shows(view, :northeast) and a.x >= a.y and b.x < b.y and side >= 0)
}

spec fn is_within(point: Point, size: Int) -> Bool { point.x.abs() < size and point.y.abs() < size }

spec fn sign_of_product(a: Int, b: Int) -> Int {
  if a == 0 or b == 0 { 0 } else if (a > 0) == (b > 0) { 1 } else { -1 }
}

// What the signs of the coordinates say about a turn.
spec fn fits_signs(a: Point, b: Point, side: Int) -> Bool {
  (plus, minus) = (sign_of_product(a.x, b.y), sign_of_product(a.y, b.x))
  (if plus > minus { side > 0 })
    and (if plus < minus { side < 0 })
    and (if plus == 0 and minus == 0 { side == 0 })
}

spec fn on_diagonals(point: Point) -> Point { Point { x: point.x + point.y, y: point.y - point.x } }

spec fn is_possible_turn(a: Point, b: Point, side: Int) -> Bool {
  fits_signs(a, b, side) and fits_signs(on_diagonals(a), on_diagonals(b), side)
}

proof fn turn_fits_signs(a: Point, b: Point) { claim fits_signs(a, b, turn(a, b)) }

proof fn turn_is_possible(a: Point, b: Point, side: Int) {
  require side.sign() == turn(a, b).sign()
  claim is_possible_turn(a, b, side)

  turn_fits_signs(a, b)

  // Measuring along the diagonals doubles a turn, and so keeps its sign.
  turn_fits_signs(on_diagonals(a), on_diagonals(b))
  prove turn(on_diagonals(a), on_diagonals(b)) == 2 * turn(a, b)
}

spec fn is_air_in(block: Block, point: Point, size: Int) -> Bool {
  is_air(block.northwest, mirrored(point, :northwest), size)
    or is_air(block.northeast, mirrored(point, :northeast), size)
    or is_air(block.southwest, mirrored(point, :southwest), size)
    or is_air(block.southeast, mirrored(point, :southeast), size)
}

spec fn is_stopped_in(
  block: Block,
  quarter: Quarter,
  a: Point,
  b: Point,
  size: Int,
  side: Int,
) -> Bool {
  stops(
    view_of(block, quarter),
    mirrored(a, quarter),
    mirrored(b, quarter),
    size,
    if quarter.east == quarter.south { side } else { -side },
  )
}

spec fn is_stopped(block: Block, a: Point, b: Point, size: Int, side: Int) -> Bool {
  is_stopped_in(block, :northwest, a, b, size, side)
    or is_stopped_in(block, :northeast, a, b, size, side)
    or is_stopped_in(block, :southwest, a, b, size, side)
    or is_stopped_in(block, :southeast, a, b, size, side)
}

// This is where the prover tries all the cases.
proof fn block_is_sealed(block: Block, a: Point, b: Point, size: Int, side: Int) {
  require is_within(a, size) and is_within(b, size) and is_possible_turn(a, b, side)
  require is_air_in(block, a, size) and not is_stopped(block, a, b, size, side)
  claim is_air_in(block, b, size)
}

// The number that's part of the way from `a` to `b`, times the fraction's whole.
spec fn mix(a: Int, b: Int, along: Fraction) -> Int { a * along.whole + (b - a) * along.part }

spec fn point_along(a: Point, b: Point, along: Fraction) -> Point {
  Point { x: mix(a.x, b.x, along), y: mix(a.y, b.y, along) }
}

spec fn scaled(point: Point, scale: Int) -> Point {
  Point { x: point.x * scale, y: point.y * scale }
}

proof fn mix_is_between(a: Int, b: Int, along: Fraction) {
  require 0 < along.part <= along.whole
  claim (a * along.whole).sign() == a.sign()
  claim if a >= 0 and b >= 0 { mix(a, b, along) >= 0 }
  claim if a <= 0 and b <= 0 { mix(a, b, along) <= 0 }
  claim if a > 0 and b > 0 { mix(a, b, along) > 0 }
  claim if a < 0 and b < 0 { mix(a, b, along) < 0 }

  // Neither weight is negative.
  prove mix(a, b, along) == a * (along.whole - along.part) + b * along.part
}

// A point on the line is the end of a shorter line, in finer units, which no face stops either.
proof fn part_of_line_is_sealed(block: Block, a: Point, b: Point, along: Fraction) {
  require 0 < along.part <= along.whole and is_within(a, tile_size) and is_within(b, tile_size)
  require is_air_in(block, a, tile_size) and not is_stopped(block, a, b, tile_size, turn(a, b))
  claim is_air_in(block, point_along(a, b, along), tile_size * along.whole)
  claim is_within(point_along(a, b, along), tile_size * along.whole)

  (start, end, size) = (scaled(a, along.whole), point_along(a, b, along), tile_size * along.whole)

  // Both ends are inside each of the block's four sides, so the point between them is too.
  prove is_within(start, size) and is_within(end, size) by {
    mix_is_between(a.x - tile_size, b.x - tile_size, along)
    mix_is_between(a.x + tile_size, b.x + tile_size, along)
    mix_is_between(a.y - tile_size, b.y - tile_size, along)
    mix_is_between(a.y + tile_size, b.y + tile_size, along)
  }

  prove is_air_in(block, start, size) and not is_stopped(block, start, end, size, turn(a, b)) by {
    mix_is_between(a.x, b.x, along)
    mix_is_between(a.y, b.y, along)
    mix_is_between(a.x + a.y, b.x + b.y, along)
    mix_is_between(a.x - a.y, b.x - b.y, along)
    mix_is_between(a.x + a.y - tile_size, b.x + b.y - tile_size, along)
    mix_is_between(a.x + a.y + tile_size, b.x + b.y + tile_size, along)
    mix_is_between(a.x - a.y - tile_size, b.x - b.y - tile_size, along)
    mix_is_between(a.x - a.y + tile_size, b.x - b.y + tile_size, along)
  }

  prove turn(start, end) == turn(a, b) * along.part * along.whole
  turn_is_possible(start, end, turn(a, b))
  block_is_sealed(block, start, end, size, turn(a, b))
}
