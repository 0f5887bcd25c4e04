import ../rules/game { Lake }
import ../rules/players

fn after_laying(lefts: [Int]) -> Round {
  var round = Round(1, :lively)
  for left in lefts { players.press_at(edit round, left) }

  round
}

test "houses are carried from their old ground to their new" {
  var round = after_laying([15])
  expect poses(round).map(it => it.middle) == [7.5, 12.5, 17.5]
  round.advance(0.4)
  expect poses(round).map(it => it.raised > 0.0) == [false, true, true]
  round.advance(2.0)
  expect poses(round).map(it => it.middle) == [7.5, 10.5, 13.5]
}

test "a house with no room goes off in a boat, away from the island" {
  var round = after_laying([15, 12])
  round.advance(1.2)
  gone = poses(round).filter(it => it.boat == 1.0)
  expect not gone.is_empty() and gone.all(it => it.middle < 10.5)
  round.advance(1.0)
  expect poses(round).size == 3 - gone.size
}

test "in any game, those who leave sail outward, and the rest end up on their own columns" (
  lake: Lake,
  places: List<u8>,
) {
  var round = Round(lake, :lively)
  for place in places {
    if round.game.is_over() { return }
    before = copy round.game.houses
    players.press_at(edit round, place)
    staying = copy round.game.houses

    round.advance(1.2)
    for house in before.filter(it => not staying.any(other => other.family == it.family)) {
      [pose] = poses(round).filter(it => it.family == house.family) else panic("not drawn once")
      sailed = pose.middle - (F64(house.left) + 1.5)
      expect pose.boat == 1.0 and sailed.abs() > 1.0
      for other in before.filter(it => staying.any(kept => kept.family == it.family)) {
        expect (sailed < 0.0) == (house.left < other.left)
      }
    }

    round.advance(1.0)
    expect poses(round) == staying.map(it => Pose { family: it.family, middle: F64(it.left) + 1.5 })
  }
}
