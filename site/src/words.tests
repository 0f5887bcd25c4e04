// The news of the last of these turns, and the advice for the next.
fn said_after(lefts: [Int]) -> (List<Text>, Text) {
  var game = Game(1), told = List<Text>()
  for left in lefts {
    outcome = game.play(left)
    told = news(outcome, game).map(remark => remark.text)
  }

  (told, advice(game).text)
}

test "a mend, a quiet turn and a miss are each told as they were" {
  expect said_after([14]) == (["Mended!"], "Cover the red seam.")
  expect said_after([14, 6]).1 == "No seam opens this turn, so get ahead of the rot."
  expect said_after([14, 6, 10, 10, 4]).0.first() == "Mended! You've earned a long mat."
  expect said_after([14, 6, 9]).0.is_empty()
  expect said_after([11, 9, 0]).0.is_empty()
  expect said_after([14, 0]).0 == ["A section drifts away."]
  expect said_after([7, 8, 18]).0 == ["That mat overlapped nothing that lasted, and floats off."]
}

test "the player is told how much room a new family needs, and when" {
  expect said_after([15]).1 == "A family arrives in 4 mats. Widen the island by 2 columns."
  expect said_after([15, 6, 6, 6]).1
    == "A family arrives after this mat. Widen the island by 2 columns."
  expect said_after([15, 6, 6, 6, 6]).0
    == ["No room: the new family turns back.", "The dry season: short reeds, but slow rot."]
}

test "a bare stake is warned of a turn ahead" {
  var game = Game(1)
  _ = game.play(7)
  while not game.is_over() {
    warning = advice(game)
    outcome = game.play(if game.turn == 1 { 9 } else { 12 - game.mat_width() })
    expect (warning.tone == :bad) == game.island.mats.is_empty()
    if game.island.mats.is_empty() {
      expect news(outcome, game)[0].text == "Nothing holds the stake. The island drifts away."
    }
  }

  expect game.island.mats.is_empty()
}
