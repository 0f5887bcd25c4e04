import random
import ../rules/game { Lake }
import ../rules/players
import ../rules/warnings
import ./households
import ./layout { Height, Layout, Width, risk_label_width }

// Most mats are piled on the stake, and `glance` is how many hundredths of a second after the press
// the picture is looked at.
data Move { place: u8, strays: u8, glance: u8 }

// Looks at one moment of each turn, and again once the turn has settled.
fn watch(lake: Lake, moves: [Move], look: fn(Round)) {
  bytes = moves.map(move => if move.strays % 5 == 4 { move.place } else { 9 + move.place % 3 })
  var round = Round(lake, :lively)
  for index, turn in players.random_turns(lake, bytes) {
    players.press_at(edit round, turn.place())
    round.advance(F64(moves[index].glance % 170) / 100.0)
    look(round)
    round.advance(2.0)
    look(round)
  }
}

test "in any game and window, the mats stay above the ruler" (
  lake: Lake,
  moves: List<Move>,
  width: Width,
  height: Height,
) {
  layout = Layout(F64(width), F64(height))
  watch(lake, moves, round => {
    ribbons = motion.ribbons(round)
    for index, ribbon in ribbons {
      for step in 0..=12 {
        x = curves.mix(ribbon.left, ribbon.right, F64(step) / 12.0)
        cut = motion.cut(round, ribbons, index, x, layout.rail())

        // A thick bar reaches 3.5 pixels above the ruler's line, and a mat's outline is 1 or 2
        // more.
        expect layout.y(cut.depth + cut.thickness / 2.0 + 0.05) + 4.0 < layout.ruler()
      }
    }
  })
}

test "in any game and window, the roofs stay below the signs and the flag" (
  lake: Lake,
  moves: List<Move>,
  width: Width,
  height: Height,
) {
  layout = Layout(F64(width), F64(height))
  watch(lake, moves, round => {
    for pose in households.poses(round) {
      floor = households.footing(layout, round, motion.ribbons(round), pose).floor

      // The tallest roof is 2.27 columns high, and the flag flutters by half a square.
      roof = layout.y(floor) - 2.27 * layout.column
      expect roof > layout.flag() + 7.65 * layout.flag_square()
      for seam in 1..25 {
        expect roof > layout.sign(seam).1 + 1.08 * layout.sign_size()
      }
    }
  })
}

test "in any game, each post ends in a mat, and a house at rest has all four" (
  lake: Lake,
  moves: List<Move>,
) {
  layout = Layout(1280.0, 720.0)
  watch(lake, moves, round => {
    ribbons = motion.ribbons(round)
    for pose in households.poses(round) {
      footing = households.footing(layout, round, ribbons, pose)
      if round.is_settled() {
        expect footing.posts.size == if pose.mats_left is none { 4 } else { 0 }
      }

      for (x, foot) in footing.posts {
        is_in_mat = List.filled_by(ribbons.size, index => {
          ribbon = ribbons[index]
          cut = motion.cut(round, ribbons, index, x, layout.rail())
          ribbon.left <= x <= ribbon.right
            and ribbon.lift == 0.0
            and (foot - cut.depth).abs() < cut.thickness / 2.0
        })

        expect is_in_mat.has(true)
      }
    }
  })
}

// Mats, houses and signs are all over the island's columns, so it's enough to keep off those.
fn expect_boats_clear(round: Round, layout: Layout) {
  game = round.game
  var taken: List<(F64, F64)> = [(F64(game.island.ground.left), F64(game.island.ground.right))]
  if game.expects_family() { taken.push((21.85, 25.5)) }
  boats = households.poses(round).filter(pose => pose.boat > 0.0)
  expect boats.size == game.boats.size
  for boat in game.boats {
    pose = boats.first_where(it => it.family == boat.family) else panic("a boat isn't drawn")
    expect pose.mats_left == boat.mats_left(game.turn) and pose.opacity == 1.0

    // This takes in the hull's outline.
    (left, right) = (pose.middle - 2.05 * pose.size, pose.middle + 2.05 * pose.size)
    expect layout.x(left) > 0.0 and layout.x(right) < layout.width
    expect taken.all(other => right < other.0 or other.1 < left)
    taken.push((left, right))

    floor = households.footing(layout, round, motion.ribbons(round), pose).floor
    board = households.board(layout, pose, floor)
    expect layout.y(floor) + 0.5 * layout.column < layout.ruler() - 4.0
    expect layout.x(left) < board.x - board.reach and board.x + board.reach < layout.x(right)
    expect board.y - board.reach > layout.y(layout.rail() + 0.5)
    expect 16.0 <= board.side <= 2.0 * board.reach
  }
}

test "in any game and window, each boat and its number are clear of everything else" (
  lake: Lake,
  steady_turns: u8,
  width: Width,
  height: Height,
) {
  set_time_limit(120s)
  var round = Round(lake, :lively), hand = random.new(lake)
  while not round.game.is_over() {
    game = round.game
    is_steady = game.turn < steady_turns % 64 or hand.below(2) == 0
    left = if is_steady {
      players.best_place(game)
    } else {
      players.place_from(hand.below(22), game)
    }

    players.press_at(edit round, left)
    round.advance(2.0)
    expect_boats_clear(round, Layout(F64(width), F64(height)))
    expect_boats_clear(round, Layout(320.0, 454.0))
  }
}

test "in any game and window, each warning of risk is inside the window and clear of the other" (
  lake: Lake,
  bytes: List<u8>,
  width: Width,
  height: Height,
) {
  for turn in players.random_turns(lake, bytes) {
    for layout in [Layout(F64(width), F64(height)), Layout(320.0, 454.0)] {
      var taken_up_to = 0.0
      for stretch in warnings.stretches_at_risk(turn.before.island) {
        (x, y) = layout.risk_label(stretch)
        expect taken_up_to <= x - risk_label_width / 2.0 and y < layout.height
        expect x + risk_label_width / 2.0 <= layout.width

        // Two warnings have a space between them.
        taken_up_to = x + risk_label_width / 2.0 + 8.0
      }
    }
  }
}
