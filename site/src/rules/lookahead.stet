// What would come of laying this turn's mat at each place. Only the advice needs to know.
import ./boats
import ./game { Game }
import ./mat { columns }
import ./warnings

// How many of the families on their last mat would have a house, if it were laid at `left`.
pub fn saved_by(game: Game, left: Int) -> Int {
  proved require not game.is_over() and 0 <= left <= columns - game.mat_width()

  boats.housed_in_time(game.boats, game.turn, game.after(left).0.houses)
}

// The most families on their last mat that any one place for this mat would bring ashore.
pub fn most_saved(game: Game) -> Int {
  spec last = columns - game.mat_width()
  claim 0 <= result <= game.boats.size
  claim if game.is_over() { result == 0 }
  claim if not game.is_over() {
    every left in 0..=last { saved_by(game, left) <= result }
  }

  claim if not game.is_over() {
    any left in 0..=last { saved_by(game, left) == result }
  }

  if game.is_over() { return 0 }

  var most = saved_by(game, 0)
  for left in 1..columns - game.mat_width() + 1 {
    invariant every tried in 0..left { saved_by(game, tried) <= most }

    // Some place really does save that many.
    invariant any tried in 0..left { saved_by(game, tried) == most }

    most = max(most, saved_by(game, left))
  }

  most
}

// The places at which this turn's mat would cover every parting seam.
pub fn covering_places(game: Game) -> List<Int> {
  claim every left: Int {
    result.has(left)
      == (0 <= left <= columns - game.mat_width() and covers_parting_seams(game, left))
  }

  claim result.is_empty() == not can_cover_parting_seams(game)

  seams = warnings.parting_seams(game.island)
  width = game.mat_width()
  var places = List<Int>()
  for left in 0..columns - width + 1 {
    invariant every tried: Int {
      places.has(tried) == (0 <= tried < left and covers_parting_seams(game, tried))
    }

    if seams.all(seam => left < seam < left + width) { places.push(left) }
  }

  prove places.is_empty() or places.has(places[0])
  places
}

pub spec fn can_cover_parting_seams(game: Game) -> Bool {
  any left in 0..=columns - game.mat_width() { covers_parting_seams(game, left) }
}

pub spec fn covers_parting_seams(game: Game, left: Int) -> Bool {
  every seam in 0..columns {
    not warnings.is_parting(game.island, seam) or left < seam < left + game.mat_width()
  }
}

// Some place would house a family on its last mat, but each that houses the most misses a seam.
pub spec fn must_miss_a_seam(game: Game) -> Bool {
  not game.is_over() and most_saved(game) > 0 and every left in 0..=columns - game.mat_width() {
    saved_by(game, left) < most_saved(game) or not covers_parting_seams(game, left)
  }
}
