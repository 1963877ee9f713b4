const sample = Fjord.new("#◤.=\n..:~\n..:~")

fn sample_patch(x: Int, y: Int, dusk: Percent = 0, swell: Int = 0) -> Patch {
  Backdrop { fjord: sample, swell, dusk, palette: :true_color }.patch_at(Tile { x, y })
}

test "a cliff shows below a ledge, and a ravine is shaded" {
  expect sample_patch(each(2, 3), 1).marks == "▀▀" and sample_patch(2, 2).marks == "░░"
}

test "a slanted face stands on the ground that's in front of it" {
  expect sample_patch(1, 0).marks == "▛▘" and sample_patch(1, 0).paper == sample_patch(1, 1).paper
}

test "dusk darkens the land" {
  expect sample_patch(2, 0, 100).paper.green < sample_patch(2, 0).paper.green
}

test "every patch is two cells wide" {
  expect tui.display_width(sample_patch(each(0..4), each(0..3), swell: each(0..23)).marks) == 2
}
