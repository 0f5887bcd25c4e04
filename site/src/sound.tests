fn last_tune(lefts: [Int]) -> List<Int> {
  var game = Game(1), notes = List<Int>()
  for left in lefts {
    outcome = game.play(left)
    notes = tune(outcome, game)
  }

  notes
}

test "each mend in a run is higher, a loss falls, and a quiet turn has no tune" {
  expect last_tune([14]) == [5, 7] and last_tune([14, 6]) == [6, 8]
  expect last_tune([15]) == [3, 1]
  expect last_tune([14, 6, 10]).is_empty()
}

test "an edge that rots away has the tune of a loss, even as a season ends" {
  expect last_tune([10, 8, 10, 10, 9, 10, 10, 10]) == [3, 1]
  expect last_tune([14, 6, 10, 10, 6]) == [3, 1]
}
