import ../rules/game { Lake }
import ../rules/players { just_laid }

test "houses are carried from their old ground to their new" {
  var round = just_laid([15])
  expect poses(round).map(it => it.middle) == [7.5, 12.5, 17.5]
  round.advance(0.4)
  expect poses(round).map(it => it.raised > 0.0) == [false, true, true]
  round.advance(2.0)
  expect poses(round).map(it => it.middle) == [7.5, 10.5, 13.5]
}

test "a house with no room waits in a boat, away from the island" {
  var round = just_laid([15, 12])
  round.advance(2.2)
  [boat, first, second] = poses(round) else panic("not three families")
  expect (boat.family, boat.boat, boat.mats_left) == (0, 1.0, 3) and boat.middle < 8.5
  expect (first.boat, second.boat) == (0.0, 0.0)
}

test "in any game, those who leave sail outward if they can, and the rest end up on their own columns" (
  lake: Lake,
  bytes: List<u8>,
) {
  var round = Round(lake, :lively)
  for turn in players.random_turns(lake, bytes) {
    (before, staying) = (turn.before.houses, turn.after.houses)
    players.press_at(edit round, turn.place())

    round.advance(1.2)
    for house in before.filter(it => not staying.any(other => other.family == it.family)) {
      [pose] = poses(round).filter(it => it.family == house.family) else panic("not drawn once")
      sailed = pose.middle - (F64(house.left) + 1.5)
      expect pose.boat == 1.0
      if round.game.island.has_slipped() { expect sailed.abs() > 1.0 }

      // A berth may be nearer in than a house at the lake's edge, or on the less crowded side.
      end = if round.game.expects_family() { 21.8 } else { 25.5 }
      is_on_left = house.left < round.game.island.ground.left
      water = if is_on_left { F64(house.left) + 0.5 } else { end - F64(house.left + 3) }
      if water + 1.0 < 3.2 * F64(round.game.boats.size) { continue }
      for other in before.filter(it => staying.any(stayer => stayer.family == it.family)) {
        expect (sailed < 0.0) == (house.left < other.left)
      }
    }

    round.advance(1.0)
    expect poses(round).filter(it => it.boat == 0.0)
      == staying.map(it => Pose { family: it.family, middle: F64(it.left) + 1.5 })
  }
}

fn pose_of(family: Int, round: Round) -> Pose {
  [pose] = poses(round).filter(it => it.family == family) else panic("not drawn once")
  pose
}

test "a family rows to the shore, and its house is lifted onto the island" {
  var round = just_laid([15, 15, 10])
  berth = pose_of(0, round).middle
  round.advance(1.0)
  alongside = pose_of(0, round)
  expect (berth, alongside.middle, alongside.boat, alongside.afloat) == (1.1, 18.0, 1.0, 1.0)
  round.advance(0.3)
  expect pose_of(0, round).raised > 0.5
  round.advance(0.5)
  expect pose_of(0, round) == Pose { family: 0, middle: 15.5 }
}

test "a lost family rows into the distance, with no number" {
  var round = just_laid([7, 18, 8, 8, 18, 15, 18, 15])
  start = pose_of(3, round)
  round.advance(1.2)
  far = pose_of(3, round)
  expect far.size < start.size / 2.0 and far.raised > 0.5 and far.middle > start.middle
  expect (far.boat, far.opacity, far.mats_left) == (1.0, 1.0, none)
  round.advance(0.6)
  expect poses(round).all(it => it.family != 3)
}

test "in any game, no family jumps from one frame to the next, or vanishes before it has faded" (
  lake: Lake,
  bytes: List<u8>,
) {
  set_time_limit(120s)
  var round = Round(lake, :lively), last_frame = poses(round)
  for turn in players.random_turns(lake, bytes) {
    players.press_at(edit round, turn.place())
    for _ in 0..90 {
      frame = poses(round)
      for earlier in last_frame {
        if frame.first_where(it => it.family == earlier.family) is some(pose) {
          expect pose.middle.is_near(earlier.middle, 1.2) and pose.size.is_near(earlier.size, 0.07)
          expect pose.afloat.is_near(earlier.afloat, 0.06)
        } else {
          expect earlier.opacity < 0.06
        }
      }

      last_frame = frame
      round.advance(0.02)
    }
  }
}
