// Games and players that the tests share.
import random
import ./game { Game, Lake, Outcome }
import ./mat { columns }
import ./round { Round }

// On lake 1 these finish one season, and one more mat at the lake's right edge loses the game.
pub const nearly_lost: List<Int> = [0, 19, 0, 19, 0, 19, 0]

// On lake 1 these leave 8 houses. Mats at 18 and 15 then put 7 of the families in boats.
pub const full_village: List<Int> = [
  8, 8, 2, 6, 1, 14, 17, 21, 10, 16, 18, 1, 6, 0, 13, 17, 9, 14, 4, 1, 0, 4, 17, 9, 8, 12, 15, 19,
  0, 4, 7, 18, 13, 9, 5, 0, 4, 19, 13, 8, 16, 0, 3, 12, 17, 14, 8, 8, 1, 0, 18, 16,
]

// On lake 1 these leave 21 columns, with 2 of water on each side, and a family on its last mat.
pub const wide_island: List<Int> = [
  9, 17, 2, 17, 4, 10, 15, 7, 5, 9, 18, 2, 13, 14, 4, 10, 9, 18, 2, 7, 14, 3, 4, 9, 4, 17, 8, 2, 13,
  12, 14, 7, 5, 18, 2, 2, 12, 8, 6, 17, 13, 2, 10, 2, 3, 18, 18,
]

// Tries each place for the mat, and likes wide ground first, and then seams that will last.
pub fn best_place(game: Game) -> Int {
  var best = 0, best_score = -1
  for left in 0..=columns - game.mat_width() {
    score = worth(game.after(left).0)
    if score > best_score { (best, best_score) = (left, score) }
  }

  best
}

fn worth(game: Game) -> Int {
  ground = game.island.ground
  var score = 1000 + 40 * min(ground.width(), game.columns_needed() + 2)
  for seam in ground.left + 1..ground.right {
    score -= match game.hold_of(seam) {
      :parting => 6
      :fraying => 3
      :sound => 0
    }
  }

  max(score, 0)
}

// One turn, with the game on each side of it.
pub data Turn { before: Game, outcome: Outcome, after: Game }

pub fn Turn.place(self) -> Int { @outcome.change.laid.span.left }

// Plays until the game is lost, or until `choose` has no more places.
pub fn turns_of(lake: Lake, choose: fn(Game) -> Int?) -> List<Turn> {
  var game = Game(lake), turns = List<Turn>()
  while not game.is_over() {
    left = choose(game) else break
    before = copy game
    outcome = game.play(left)
    turns.push(Turn { before, outcome, after: game })
  }

  turns
}

// Makes any number a place for this turn's mat, by counting around again if it's off the lake.
pub fn place_from(number: Int, game: Game) -> Int { number % (columns - game.mat_width() + 1) }

// A generated game, with a mat for each byte.
pub fn random_turns(lake: Lake, bytes: [u8]) -> List<Turn> {
  turns_of(lake, game => place_from(try bytes.get(game.turn), game))
}

// A whole generated game. The hand is steady for a while, so that villages of every size get into
// trouble.
pub fn tiring_turns(lake: Lake, steady_turns: Int) -> List<Turn> {
  turns_of(lake, game => {
    var hand = random.stream(steady_turns, game.turn)
    if game.turn < steady_turns % 64 or hand.below(3) == 0 { return best_place(game) }
    hand.below(columns - game.mat_width() + 1)
  })
}

// Plays a whole game, missing the best place by about `shake` columns.
pub fn play_out(lake: Lake, shake: F64) -> Game {
  var game = Game(lake), hand = random.new(lake)
  while not game.is_over() {
    miss = (hand.normal() * shake).round().to_int_clamped(-columns, columns)
    _ = game.play((best_place(game) + miss).clamp(0, columns - game.mat_width()))
  }

  game
}

// Lets the mat slide to `left`, and lays it there.
pub fn press_at(edit round: Round, left: Int) {
  require not round.game.is_over() and 0 <= left <= columns - round.game.mat_width()

  while not round.is_sliding() or round.aim().left != left { round.advance(0.02) }

  _ = round.press()
}

// The round in which these mats were laid, with the next one just setting off.
pub fn replayed(places: [Int], lake: Lake = 1) -> Round {
  Round.replay(lake, :lively, places) else panic("not a real game")
}

// The round on lake 1, at the moment that the last of these mats is let go.
pub fn just_laid(places: [Int]) -> Round {
  last = places.size - 1
  var round = replayed(places[..last])
  press_at(edit round, places[last])
  round
}

// The turn on lake 1 that lays the last of these mats.
pub fn last_turn(places: [Int]) -> Turn {
  round = just_laid(places)
  played = round.last else panic("no mat was laid")
  Turn { before: played.before, outcome: played.outcome, after: round.game }
}
