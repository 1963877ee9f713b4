test "a step and then its opposite lead back to the same tile" {
  way = each(Compass.all)
  start = Tile { x: 3, y: 7 }
  expect start.toward(way) != start and start.toward(way).toward(way.opposite()) == start
}

test "the nearest direction is never more than 23 degrees off" {
  angle = F64(each(0..360)).to_radians()
  way = Compass.nearest(
    (1000.0 * angle.cos()).to_int_clamped(-1000, 1000),
    (1000.0 * angle.sin()).to_int_clamped(-1000, 1000),
  )
  expect (F64(way.dy).atan2(F64(way.dx)) - angle).cos() > 23.0.to_radians().cos()
}
