import ./players

// On lake 1 the first mat is 8 columns wide, and the second is 6.
fn after(seconds: F64, pace: Pace = :lively) -> Round {
  var round = Round(1, pace)
  round.advance(seconds)
  round
}

test "the mat slides at 7 columns a second, and turns back at the lake's edge" {
  expect after(0.0).aim() == Span { left: 0, right: 8 }
  expect after(1.0).aim() == Span { left: 7, right: 15 }
  expect after(2.43).aim() == Span { left: 17, right: 25 }
  expect after(3.0).aim() == Span { left: 13, right: 21 }
  expect after(1.0, pace: :gentle).aim().left == 4
}

test "the mat lands on the nearest whole columns" {
  expect after(0.07).aim().left == 0
  expect after(0.08).aim().left == 1
}

test "a second press does nothing until the island has settled" {
  var round = after(1.5)
  expect round.press() is not none
  round.advance(0.6)
  expect round.press() is none and round.game.turn == 1
  round.advance(0.06)
  expect round.is_sliding() and round.aim() == Span { left: 19, right: 25 }
}

test "a section is given time to drift off" {
  var round = after(0.0)
  _ = round.press()
  round.advance(1.6)
  expect not round.is_sliding()
  round.advance(0.11)
  expect round.is_sliding()
}

test "in any season the mat stays on the lake, and can be laid anywhere on it" (lake: Lake) {
  var round = Round(lake, :lively)
  while not round.game.is_over() {
    var places = Set<Int>()
    round.advance(2.0)
    for _ in 0..400 {
      round.advance(1.0 / 60.0)
      expect 0.0 <= round.position() <= F64(25 - round.game.mat_width())
      places.add(round.aim().left)
    }

    expect places.size == 26 - round.game.mat_width()
    _ = round.press()
  }
}

test "a replay of any game is that game, with its next mat at the lake's edge" (
  lake: Lake,
  pace: Pace,
  bytes: List<u8>,
) {
  var round = Round(lake, pace)
  for turn in players.random_turns(lake, bytes) { players.press_at(edit round, turn.place()) }

  again = Round.replay(lake, pace, round.places()) else panic("a real game was refused")
  expect (again.game, again.pace, again.history) == (round.game, round.pace, round.history)
  expect again.is_sliding() == not round.game.is_over()
  expect if round.game.turn % 2 == 0 { again.aim().left == 0 } else { again.aim().right == 25 }
}

test "a replay refuses a mat that's outside the lake, or laid after the game was lost" {
  expect Round.replay(1, :lively, [17, 19]) is not none
  expect Round.replay(1, :lively, [each(-1, 18, Int.max_value())]) is none
  expect Round.replay(1, :lively, [0, 0, 0, 0, 0, 0, 0, 0]) is not none
  expect Round.replay(1, :lively, [0, 0, 0, 0, 0, 0, 0, 0, 10]) is none
}
