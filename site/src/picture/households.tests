// Lays a mat as near to each of these columns as the slide comes.
fn after_laying(lefts: [Int]) -> Round {
  var round = Round(1, :lively)
  for left in lefts {
    while not round.is_sliding() or round.aim().left != left { round.advance(0.02) }

    _ = round.press()
  }

  round
}

test "houses are carried from their old ground to their new" {
  var round = after_laying([15])
  expect poses(round).map(it => it.middle) == [7.5, 12.5, 17.5]
  round.advance(0.4)
  expect poses(round).map(it => it.raised > 0.0) == [false, true, true]
  round.advance(2.0)
  expect poses(round).map(it => it.middle) == [7.5, 10.5, 13.5]
}

test "a house with no room goes off in a boat, away from the island" {
  var round = after_laying([15, 12])
  round.advance(1.2)
  gone = poses(round).filter(it => it.boat == 1.0)
  expect not gone.is_empty() and gone.all(it => it.middle < 10.5)
  round.advance(1.0)
  expect poses(round).size == 3 - gone.size
}
