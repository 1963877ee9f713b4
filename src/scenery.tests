const sample = Fjord.new("#◤.=\n..:~\n..:~")

fn sample_patch(x: Int, y: Int, dusk: Percent = 0) -> Patch {
  patch_at(sample, Tile { x, y }, 0, dusk)
}

test "a cliff shows below a ledge, and a ravine is shaded" {
  expect sample_patch(each(2, 3), 1).marks == "▀▀" and sample_patch(2, 2).marks == "░░"
}

test "a slanted face stands on the ground that's in front of it" {
  expect sample_patch(1, 0).marks == "▛▘" and sample_patch(1, 0).paper == sample_patch(1, 1).paper
}

test "dusk darkens the land" {
  expect sample_patch(2, 0, 100).paper.green < sample_patch(2, 0).paper.green
}

test "every patch is two cells wide" {
  expect tui.display_width(
    patch_at(sample, Tile { x: each(0..4), y: each(0..3) }, each(0..23), 0).marks
  ) == 2
}
