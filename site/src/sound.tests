import ./rules/game { Lake }
import ./rules/players { Turn }

fn last_tune(places: [Int]) -> List<Int> {
  turn = players.last_turn(places)
  tune(turn.outcome, turn.after)
}

test "each mend in a run is higher, a loss falls, and a quiet turn has no tune" {
  expect last_tune([14]) == [5, 7] and last_tune([14, 6]) == [6, 8]
  expect last_tune([15]) == [3, 1]
  expect last_tune([14, 6, 10]).is_empty()
}

test "an edge that rots away has the tune of a loss, even as a season ends" {
  expect last_tune([10, 8, 10, 10, 9, 10, 10, 10]) == [3, 1]
  expect last_tune([14, 6, 10, 10, 6]) == [3, 1]
}

test "coming ashore has a rising tune, unless the turn has bad news too" {
  expect last_tune([15, 15, 10]) == [3, 5, 6, 8]
  expect last_tune([0, 19, 18, 17, 10]) == [5, 3, 1, 0]
}

test "in any game, the tune falls just when ground, a mat or a family is lost, or a wait begins" (
  lake: Lake,
  bytes: List<u8>,
) {
  for Turn { before, outcome, after } in players.random_turns(lake, bytes) {
    is_loss = not after.island.ground.contains(before.island.ground)
      or not after.island.mats.has(outcome.change.laid)
      or after.families_lost > before.families_lost
      or after.boats.any(boat => not before.boats.has(boat))

    notes = tune(outcome, after)
    expect (notes.size > 1 and notes[0] > notes[notes.size - 1]) == is_loss
    if not is_loss and not outcome.ashore.is_empty() { expect notes[0] < notes[notes.size - 1] }
  }
}
