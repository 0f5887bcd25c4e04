import ./players

// How far the mat goes in each of two quarter seconds, on this turn of a well played game.
fn strides(turn: Int) -> (F64, F64) {
  var game = Game(1)
  for _ in 0..turn { _ = game.play(players.best_place(game)) }

  places = [0.0, 0.25, 0.5].map(seconds => position(game, :lively, seconds))
  (places[1] - places[0], places[2] - places[1])
}

test "the mat slides evenly, except in the winds" {
  expect [0, 6, 16].map(turn => strides(turn)) == [(1.75, 1.75), (1.75, 1.75), (1.75, 1.75)]
  (gust, lull) = strides(10)
  expect gust > lull + 0.5 and lull > 0.0
}
