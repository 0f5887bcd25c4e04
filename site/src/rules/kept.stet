// A game in progress, as it's saved. It has the moves and not the island, so whatever is read back
// has to get past the rules, and can only be a game that someone could have played.
import json { Json }
import ./game { Lake }
import ./round { Round }
import ./slide { Pace }

// `id` tells apart two games that have been played alike. `record_set` is the last record that this
// one set.
pub data Kept { id: Int, lake: Lake, pace: Pace, places: List<Int>, record_set: Int? }
Kept is Json { is_saved = true }

pub fn Kept.of(round: Round, id: Int, record_set: Int?) -> Kept {
  Kept { id, lake: round.game.lake, pace: round.pace, places: round.places(), record_set }
}

// Returns none unless this is a real game, which has begun and isn't over.
pub fn Kept.round(self) -> Round? {
  claim never panics
  claim terminates
  claim if result is some(replayed) {
    round.game_after(@lake, @places) == replayed.game
      and replayed.game.turn > 0
      and not replayed.game.is_over()
  }

  replayed = try Round.replay(@lake, @pace, @places)
  game = replayed.game
  if game.turn == 0 or game.is_over() { return none }
  if @record_set is some(record) and not (0 < record <= game.score()) { return none }
  replayed
}

// Any game in progress comes back from its saved text just as it was left.
pub proof fn reads_back(original: Round, id: Int, record_set: Int?) {
  require original.game.turn > 0 and not original.game.is_over()
  require if record_set is some(record) { 0 < record <= original.game.score() }
  claim json.try_decode<Kept>(json.encode(Kept.of(original, id, record_set))) is some(kept)
    and kept.record_set == record_set
    and kept.round() is some(again)
    and (again.game, again.pace, again.history) == (original.game, original.pace, original.history)

  // The text holds the lake, the pace and every place, which are all that a replay needs.
  round.a_replay_is_the_same_game(original)
}
