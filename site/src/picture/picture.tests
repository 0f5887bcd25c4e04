import ../rules/game { Lake }
import ../rules/players
import ./households
import ./layout { Height, Layout, Width }

// Most mats are piled on the stake, and `glance` is how many hundredths of a second after the press
// the picture is looked at.
data Move { place: u8, strays: u8, glance: u8 }

// Looks at one moment of each turn, and again once the turn has settled.
fn watch(lake: Lake, moves: [Move], look: fn(Round)) {
  var round = Round(lake, :lively)
  for move in moves {
    if round.game.is_over() { return }
    is_stray = move.strays % 5 == 4
    players.press_at(edit round, if is_stray { Int(move.place) } else { 9 + Int(move.place % 3) })
    round.advance(F64(move.glance % 170) / 100.0)
    look(round)
    round.advance(2.0)
    look(round)
  }
}

test "in any game and window, the mats stay above the ruler" (
  lake: Lake,
  moves: List<Move>,
  width: Width,
  height: Height,
) {
  layout = Layout(F64(width), F64(height))
  watch(lake, moves, round => {
    ribbons = motion.ribbons(round)
    for index, ribbon in ribbons {
      for step in 0..=12 {
        x = curves.mix(ribbon.left, ribbon.right, F64(step) / 12.0)
        cut = motion.cut(round, ribbons, index, x, layout.rail())

        // A thick bar reaches 3.5 pixels above the ruler's line, and a mat's outline is 1 or 2
        // more.
        expect layout.y(cut.depth + cut.thickness / 2.0 + 0.05) + 4.0 < layout.ruler()
      }
    }
  })
}

test "in any game and window, the roofs stay below the signs and the flag" (
  lake: Lake,
  moves: List<Move>,
  width: Width,
  height: Height,
) {
  layout = Layout(F64(width), F64(height))
  watch(lake, moves, round => {
    for pose in households.poses(round) {
      floor = households.footing(layout, round, motion.ribbons(round), pose).floor

      // The tallest roof is 2.27 columns high, and the flag flutters by half a square.
      roof = layout.y(floor) - 2.27 * layout.column
      expect roof > layout.flag() + 7.65 * layout.flag_square()
      for seam in 1..25 {
        expect roof > layout.sign(seam).1 + 1.08 * layout.sign_size()
      }
    }
  })
}

test "in any game, each post ends in a mat, and a house at rest has all four" (
  lake: Lake,
  moves: List<Move>,
) {
  layout = Layout(1280.0, 720.0)
  watch(lake, moves, round => {
    ribbons = motion.ribbons(round)
    for pose in households.poses(round) {
      footing = households.footing(layout, round, ribbons, pose)
      if round.is_settled() { expect footing.posts.size == 4 }
      for (x, foot) in footing.posts {
        is_in_mat = List.filled_by(ribbons.size, index => {
          ribbon = ribbons[index]
          cut = motion.cut(round, ribbons, index, x, layout.rail())
          ribbon.left <= x <= ribbon.right
            and ribbon.lift == 0.0
            and (foot - cut.depth).abs() < cut.thickness / 2.0
        })

        expect is_in_mat.has(true)
      }
    }
  })
}
