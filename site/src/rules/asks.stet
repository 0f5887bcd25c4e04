// What the advice asks of each turn's mat. words.stet puts that into words.
import ./game { Game }
import ./lookahead { can_cover_parting_seams, must_miss_a_seam }
import ./mat { anchor, columns }
import ./seasons
import ./village { house_width }
import ./warnings

// Where a case has `Seams?`, that's none if no seam is parting.
pub type Ask =
  | first_mat
  | bare_stake
  | last_mat(LastMat)
  | room_for_boats(seams: Seams?, columns: Int, families: Int, mats: Int)
  | room_for_newcomer(seams: Seams?, columns: Int, mats: Int)
  | seams_alone(Seams?)

// What can still be done for the families that are on their last mat.
pub type LastMat =
  | room(seams: Seams?, room: Room)
  | room_but_not_seams(Room)
  | too_late(seams: Seams?, families: Int)

// The island lacks these columns, to house so many of those families.
pub data Room { columns: Int, housed: Int, families: Int }

// Whether one mat can cover all of the parting seams, and if so at which places.
pub type Seams = within_reach(count: Int, places: List<Int>) | too_far_apart

// The body lists the asks from the most pressing to the least, and the first that applies wins.
pub fn most_pressing(game: Game) -> Ask {
  spec is_stake_held = any mat in game.island.unmarked() { mat.span.covers(anchor) }
  spec on_last_mat = game.boats.count(boat => game.turn - boat.since == 2)
  claim (result is :last_mat(_)) == (on_last_mat > 0 and is_stake_held)
  claim if result is :last_mat(chance) { chance.fits(game, on_last_mat) }
  claim if result is :seams_alone(_) { game.boats.is_empty() }
  claim match result {
    :first_mat => game.turn == 0
    :bare_stake => not is_stake_held
    :last_mat(:room_but_not_seams(_)) => must_miss_a_seam(game)
    else => are_seams_of(game, result.seams())
  }

  if game.turn == 0 { return :first_mat }
  if not game.island.unmarked().any(mat => mat.span.covers(anchor)) { return :bare_stake }
  if families_with(game, 1) > 0 { return :last_mat(for_last_mat(game)) }
  if not game.boats.is_empty() { return for_boats(game) }
  if game.columns_needed() > game.island.ground.width() { return for_newcomer(game) }
  :seams_alone(seams_of(game))
}

// There's no later mat to make up for this one, so it's only asked for what one place can do.
fn for_last_mat(game: Game) -> LastMat {
  seams = seams_of(game)
  families = families_with(game, 1)
  housed = lookahead.most_saved(game)
  if housed == 0 { return :too_late(seams, families) }

  room = Room { columns: columns_lacking(game, housed), housed, families }
  can_do_both = match seams {
    none => true
    some(:within_reach(_, places)) => places.any(left => lookahead.saved_by(game, left) == housed)
    some(:too_far_apart) => false
  }

  if can_do_both { :room(seams, room) } else { :room_but_not_seams(room) }
}

// This is for those with the fewest mats left, who are at the front of the queue.
fn for_boats(game: Game) -> Ask {
  proved require not game.boats.is_empty()

  mats = game.boats[0].mats_left(game.turn)
  families = families_with(game, mats)
  :room_for_boats(seams_of(game), columns_lacking(game, families), families, mats)
}

fn for_newcomer(game: Game) -> Ask {
  lacking = game.columns_needed() - game.island.ground.width()
  :room_for_newcomer(seams_of(game), lacking, seasons.turns_left(game.turn))
}

fn seams_of(game: Game) -> Seams? {
  count = warnings.parting_seams(game.island).size
  if count == 0 { return none }
  places = lookahead.covering_places(game)
  if places.is_empty() { :too_far_apart } else { :within_reach(count, places) }
}

// How many waiting families have just this many mats left.
fn families_with(game: Game, mats_left: Int) -> Int {
  game.boats.count(boat => boat.mats_left(game.turn) == mats_left)
}

fn columns_lacking(game: Game, more_houses: Int) -> Int {
  (game.houses.size + more_houses) * house_width - game.island.ground.width()
}

// The seams that come with this ask, if any do.
pub spec fn Ask.seams(self) -> Seams? {
  match self {
    :last_mat(:room(seams, _)) | :last_mat(:too_late(seams, _)) => seams
    :room_for_boats(seams, _, _, _) | :room_for_newcomer(seams, _, _) | :seams_alone(seams) => seams
    :first_mat | :bare_stake | :last_mat(:room_but_not_seams(_)) => none
  }
}

spec fn are_seams_of(game: Game, seams: Seams?) -> Bool {
  match seams {
    none => every seam in 0..columns { not warnings.is_parting(game.island, seam) }
    some(:within_reach(_, _)) => can_cover_parting_seams(game)
    some(:too_far_apart) => not can_cover_parting_seams(game)
  }
}

// It goes by the place that houses the most, and leaves out the seams just if one has to be missed.
spec fn LastMat.fits(self, game: Game, on_last_mat: Int) -> Bool {
  housed = lookahead.most_saved(game)
  (self is :room_but_not_seams(_)) == must_miss_a_seam(game) and match self {
    :too_late(_, families) => housed == 0 and families == on_last_mat
    :room(_, room) | :room_but_not_seams(room) => housed > 0
      and room.housed == housed
      and room.families == on_last_mat
      and room.columns == 3 * (game.houses.size + housed) - game.island.ground.width()
  }
}
