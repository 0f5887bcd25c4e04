// Players for tests to watch.
import random
import ./game { Game, Lake }
import ./mat { columns }
import ./round { Round }

// On lake 1 these finish one season, and one more mat at the lake's right edge loses the game.
pub const nearly_lost: List<Int> = [0, 19, 0, 19, 0, 19, 0]

// On lake 1 these leave 8 houses. Mats at 18 and 15 then put 7 of the families in boats.
pub const full_village: List<Int> = [
  8, 8, 2, 6, 1, 14, 17, 21, 10, 16, 18, 1, 6, 0, 13, 17, 9, 14, 4, 1, 0, 4, 17, 9, 8, 12, 15, 19,
  0, 4, 7, 18, 13, 9, 5, 0, 4, 19, 13, 8, 16, 0, 3, 12, 17, 14, 8, 8, 1, 0, 18, 16,
]

// On lake 1 these leave 21 columns, with 2 of water on each side, and a family on its last mat.
pub const wide_island: List<Int> = [
  9, 17, 2, 17, 4, 10, 15, 7, 5, 9, 18, 2, 13, 14, 4, 10, 9, 18, 2, 7, 14, 3, 4, 9, 4, 17, 8, 2, 13,
  12, 14, 7, 5, 18, 2, 2, 12, 8, 6, 17, 13, 2, 10, 2, 3, 18, 18,
]

// Tries each place for the mat, and likes wide ground first, and then seams that will last.
pub fn best_place(game: Game) -> Int {
  var best = 0, best_score = -1
  for left in 0..=columns - game.mat_width() {
    score = worth(game.after(left).0)
    if score > best_score { (best, best_score) = (left, score) }
  }

  best
}

fn worth(game: Game) -> Int {
  ground = game.island.ground
  var score = 1000 + 40 * min(ground.width(), game.columns_needed() + 2)
  for seam in ground.left + 1..ground.right {
    score -= match game.hold_of(seam) {
      :parting => 6
      :fraying => 3
      :sound => 0
    }
  }

  max(score, 0)
}

// This hand is steady for a while, so that villages of every size get into trouble.
pub fn next_place(game: Game, steady_turns: Int) -> Int {
  var hand = random.stream(steady_turns, game.turn)
  if game.turn < steady_turns % 64 or hand.below(3) == 0 { return best_place(game) }
  hand.below(columns - game.mat_width() + 1)
}

// Plays a whole game, missing the best place by about `shake` columns.
pub fn play_out(lake: Lake, shake: F64) -> Game {
  var game = Game(lake), hand = random.new(lake)
  while not game.is_over() {
    miss = (hand.normal() * shake).round().to_int_clamped(-columns, columns)
    _ = game.play((best_place(game) + miss).clamp(0, columns - game.mat_width()))
  }

  game
}

// Lets the mat slide to `place`, counting around again if that's off the lake, and lays it there.
pub fn press_at(edit round: Round, place: Int) {
  left = place % (columns - round.game.mat_width() + 1)
  while not round.is_sliding() or round.aim().left != left { round.advance(0.02) }

  _ = round.press()
}
