// The first mat is marked, and the second will be after another turn's wear of 34.
fn bridged() -> Island {
  var island = Island()
  for span in [
    Span { left: 10, right: 17 },
    Span { left: 8, right: 14 },
    Span { left: 15, right: 20 },
  ] {
    _ = island.lay(span, 34)
  }

  island
}

test "the seams that only a marked mat crosses are parting" {
  expect parting_seams(bridged()) == [14, 15]
  expect safe_ground(bridged()) == Span { left: 8, right: 14 }
}

test "a seam is as sound as the newest mat across it" {
  holds = [9, 13, 14, 15, 16].map(seam => hold_of(bridged(), seam, 34))
  expect holds == [:fraying, :fraying, :parting, :parting, :sound]
}

test "a seam is fraying just when this turn's wear will mark its newest mat" {
  expect hold_of(bridged(), 9, 32) == :fraying
  expect hold_of(bridged(), 9, 31) == :sound
}

test "open water has nothing to warn of" { expect parting_seams(Island()).is_empty() }
