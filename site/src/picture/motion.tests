import ../rules/game { Lake }
import ../rules/players

// Lays the first mat after `wait` seconds, and then lets `watch` seconds go by.
fn first_turn(wait: F64, watch: F64) -> Round {
  var round = Round(1, :lively)
  round.advance(wait)
  _ = round.press()
  round.advance(watch)
  round
}

test "a mat falls from where it was let go, onto whole columns" {
  released = ribbons(first_turn(1.5, 0.0)).last() else panic("no mats")
  expect (released.left, released.lift) == (10.5, 1.0)
  landed = ribbons(first_turn(1.5, 0.2)).last() else panic("no mats")
  expect (landed.left, landed.right, landed.lift) == (11.0, 19.0, 0.0)
}

test "only the marked mat wastes away, and the next is marked once it has gone" {
  rotting = ribbons(first_turn(1.5, 0.45))
  expect rotting.filter(it => it.bulk < 1.0).map(it => (it.left, it.is_marked)) == [(12.0, true)]
  expect ribbons(first_turn(1.5, 0.7)).filter(it => it.is_marked).map(it => it.left) == [7.0]
}

test "a loose section moves away from the stake, and the rest stays" {
  lefts = ribbons(first_turn(0.0, 1.2)).map(it => it.left)
  expect lefts.filter(left => left <= 15.0) == [12.0, 7.0, 10.0, 5.0, 6.0, 11.0, 10.0, 0.0]
  expect lefts.count(left => left > 16.0) == 3
}

test "a loose section on the left of the stake goes off to the left" {
  var round = first_turn(2.0, 0.0)
  players.press_at(edit round, 12)
  round.advance(1.2)

  // The mats on columns 5 to 10 and 6 to 10 were held only by the one that has just rotted.
  lefts = ribbons(round).map(it => it.left)
  expect lefts.count(left => left < 4.5) == 2 and lefts.all(left => left < 4.5 or left >= 7.0)
}

test "in any game, what stays lies still, what drifts moves outward, and what goes fades" (
  lake: Lake,
  bytes: List<u8>,
) {
  var round = Round(lake, :lively)
  for turn in players.random_turns(lake, bytes) {
    players.press_at(edit round, turn.place())
    change = turn.outcome.change
    mats = turn.before.island.mats + [change.laid]

    // The mat has landed by now, and a turn's last frame is the last that shows what has gone.
    round.advance(0.2)
    var last_frame = ribbons(round)
    while not round.is_settled() {
      frame = ribbons(round)
      expect frame.size == mats.size
      for i, mat in mats {
        (ribbon, earlier) = (frame[i], last_frame[i])
        expect (ribbon.right - ribbon.left).is_near(F64(mat.span.width()), 0.001)
        expect ribbon.is_marked == change.rotted.has(mat)
        if not change.drifted.has(mat) {
          expect ribbon.left == F64(mat.span.left)
        } else if mat.span.right <= anchor {
          expect ribbon.left <= earlier.left
        } else {
          expect ribbon.left >= earlier.left
        }
      }

      last_frame = frame
      round.advance(0.04)
    }

    for i, mat in mats {
      ribbon = last_frame[i]
      expect if round.game.island.mats.has(mat) {
        ribbon.opacity == 1.0
      } else {
        ribbon.opacity < 0.11
      }

      expect ((ribbon.left - F64(mat.span.left)).abs() > 3.0) == change.drifted.has(mat)
    }
  }
}
