import ../rules/game { Lake }
import ../rules/players

fn after_laying(lefts: [Int]) -> Round {
  var round = Round(1, :lively)
  for left in lefts { players.press_at(edit round, left) }

  round
}

test "houses are carried from their old ground to their new" {
  var round = after_laying([15])
  expect poses(round).map(it => it.middle) == [7.5, 12.5, 17.5]
  round.advance(0.4)
  expect poses(round).map(it => it.raised > 0.0) == [false, true, true]
  round.advance(2.0)
  expect poses(round).map(it => it.middle) == [7.5, 10.5, 13.5]
}

test "a house with no room waits in a boat, away from the island" {
  var round = after_laying([15, 12])
  round.advance(2.2)
  [boat, first, second] = poses(round) else panic("not three families")
  expect (boat.family, boat.boat, boat.mats_left) == (0, 1.0, 3) and boat.middle < 8.5
  expect (first.boat, second.boat) == (0.0, 0.0)
}

test "in any game, those who leave sail outward if they can, and the rest end up on their own columns" (
  lake: Lake,
  places: List<u8>,
) {
  var round = Round(lake, :lively)
  for place in places {
    if round.game.is_over() { return }
    before = copy round.game.houses
    players.press_at(edit round, place)
    staying = copy round.game.houses

    round.advance(1.2)
    for house in before.filter(it => not staying.any(other => other.family == it.family)) {
      [pose] = poses(round).filter(it => it.family == house.family) else panic("not drawn once")
      sailed = pose.middle - (F64(house.left) + 1.5)
      expect pose.boat == 1.0
      if round.game.has_slipped() { expect sailed.abs() > 1.0 }

      // A berth may be nearer in than a house at the lake's edge, or on the less crowded side.
      end = if round.game.expects_family() { 21.8 } else { 25.5 }
      is_on_left = house.left < round.game.island.ground.left
      water = if is_on_left { F64(house.left) + 0.5 } else { end - F64(house.left + 3) }
      if water + 1.0 < 3.2 * F64(round.game.boats.size) { continue }
      for other in before.filter(it => staying.any(kept => kept.family == it.family)) {
        expect (sailed < 0.0) == (house.left < other.left)
      }
    }

    round.advance(1.0)
    expect poses(round).filter(it => it.boat == 0.0)
      == staying.map(it => Pose { family: it.family, middle: F64(it.left) + 1.5 })
  }
}
