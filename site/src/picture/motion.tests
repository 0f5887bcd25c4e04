// Lays the first mat after `wait` seconds, and then lets `watch` seconds go by.
fn turn(wait: F64, watch: F64) -> Round {
  var round = Round(1, :lively)
  round.advance(wait)
  _ = round.press()
  round.advance(watch)
  round
}

test "a mat falls from where it was let go, onto whole columns" {
  released = ribbons(turn(1.5, 0.0)).last() else panic("no mats")
  expect (released.left, released.lift) == (10.5, 1.0)
  landed = ribbons(turn(1.5, 0.2)).last() else panic("no mats")
  expect (landed.left, landed.right, landed.lift) == (11.0, 19.0, 0.0)
}

test "only the marked mat wastes away, and the next is marked once it has gone" {
  rotting = ribbons(turn(1.5, 0.45))
  expect rotting.filter(it => it.bulk < 1.0).map(it => (it.left, it.is_marked)) == [(12.0, true)]
  expect ribbons(turn(1.5, 0.7)).filter(it => it.is_marked).map(it => it.left) == [7.0]
}

test "a loose section moves away from the stake, and the rest stays" {
  lefts = ribbons(turn(0.0, 1.2)).map(it => it.left)
  expect lefts.filter(left => left <= 15.0) == [12.0, 7.0, 10.0, 5.0, 6.0, 11.0, 10.0, 0.0]
  expect lefts.count(left => left > 16.0) == 3
}
