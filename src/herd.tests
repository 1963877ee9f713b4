import ./grid { Tile }

fn herd_at(columns: [Int]) -> Herd {
  Herd.new(Fjord.new("....==.."), columns.map(x => Goat.new(:astrid, Tile { x, y: 0 })))
}

// Keeps a call from the east ringing on every tile, for this many ticks.
fn lure_east(edit herd: Herd, ticks: Size) {
  rays = List.filled_by(8, x => Ray.new(Tile { x, y: 0 }, 270.0, 50))
  for now in 1..=ticks { herd.advance(rays, now) }
}

test "a goat takes a step in every 15 ticks" {
  var herd = herd_at([0])
  lure_east(edit herd, 44)
  expect herd.goats[0].tile.x == 2 and herd.is_stirring() and herd.home.is_empty()
}

test "goats are counted in the order that they arrive, and then stay in the pen" {
  var herd = herd_at([0, 3, 7])
  lure_east(edit herd, 300)
  expect herd.home == [1, 0] and not herd.is_all_home()
  expect herd.goats.map(goat => goat.tile.x) == [4, 4, 7]
}

test "two goats that arrive together are each counted once" {
  var herd = herd_at([2, 2])
  lure_east(edit herd, 300)
  expect herd.home == [0, 1] and herd.is_all_home() and not herd.is_stirring()
}
