// What the page says about a game.
import ./rules/game { Game, Outcome, losses_allowed }
import ./rules/lookahead { can_cover_parting_seams, covers_parting_seams, most_saved, saved_by }
import ./rules/mat { anchor, columns }
import ./rules/seasons { Season }
import ./rules/village { house_width }
import ./rules/warnings

pub type Tone = plain | good | bad

pub data Remark { text: Text, tone: Tone = :plain }

table forecast(season: Season) -> Str {
  :harvest => "Harvest time: the reeds are long."
  :dry     => "The dry season: short reeds, but slow rot."
  :winds   => "The winds are here, and the mat comes in gusts."
  :rains   => "The rains are here. Two mats may rot at once."
}

// What came of a turn, where `game` is as the turn left it.
pub fn news(outcome: Outcome, game: Game) -> List<Remark> {
  // Whenever ground is lost, the news begins by saying that it went away, in the color of a loss.
  claim if outcome.columns_lost > 0 {
    result.size > 0
      and result[0].tone == :bad
      and (result[0].text.contains("drifts away") or result[0].text.contains("edge rots away"))
  }

  var remarks = List<Remark>()
  if island_news(outcome, game) is some(remark) { remarks.push(remark) }
  remarks.append(family_news(outcome, game))

  is_new_season = seasons.turns_left(game.turn) == seasons.turns_per_season
  if is_new_season and not game.is_over() { remarks.push(Remark { text: forecast(game.season()) }) }
  remarks
}

fn island_news(outcome: Outcome, game: Game) -> Remark? {
  change = outcome.change
  if game.has_slipped() {
    return Remark { text: "Nothing holds the stake. The island drifts away.", tone: :bad }
  }

  lost = outcome.columns_lost.with_noun("column", "columns")
  if change.drifted == [change.laid] {
    text = if outcome.columns_lost > 0 {
      "That mat floats off, and the edge rots away: {lost} lost."
    } else {
      "That mat overlapped nothing that lasted, and floats off."
    }

    return Remark { text, tone: :bad }
  }

  if not change.drifted.is_empty() { return Remark { text: "A section drifts away.", tone: :bad } }
  if outcome.columns_lost > 0 {
    return Remark { text: "The edge rots away: {lost} lost.", tone: :bad }
  }

  if not outcome.is_mend { return none }
  Remark {
    text: if game.has_long_mat() { "Mended! You've earned a long mat." } else { "Mended!" },
    tone: :good,
  }
}

fn family_news(outcome: Outcome, game: Game) -> List<Remark> {
  if game.has_slipped() {
    everyone = outcome.lost.size.with_noun("family", "families")
    return [Remark { text: "No room: {everyone} had to leave.", tone: :bad }]
  }

  var remarks = List<Remark>()
  if not outcome.displaced.is_empty() {
    they_take = outcome.displaced.size.with_noun("family takes", "families take")
    remarks.push(Remark { text: "No room: {they_take} to the boats.", tone: :bad })
  }

  if not outcome.ashore.is_empty() {
    they_come = outcome.ashore.size.with_noun("family comes", "families come")
    remarks.push(Remark { text: "{they_come} ashore!", tone: :good })
  }

  if not outcome.lost.is_empty() {
    they_row = outcome.lost.size.with_noun("family rows", "families row")
    remarks.push(Remark { text: "{they_row} away for good.", tone: :bad })
  }

  match outcome.arrival {
    :settled(_) => remarks.push(Remark { text: "A new family moves in!", tone: :good })
    :waiting(_) =>
      remarks.push(Remark { text: "No room: the new family waits in its boat.", tone: :bad })
    :nobody => {}
  }

  remarks
}

// The picture in words, for someone who can't see it. Columns are counted from 1 here.
pub fn description(game: Game) -> Text {
  ground = game.island.ground
  if ground.width() == 0 { return "Open water, where the island was." }

  houses = game.houses.size.with_noun("house", "houses")
  seams = warnings.parting_seams(game.island).map(seam => "{seam}").join(", ")
  warning = if seams.is_empty() { "" } else { " About to open after column {seams}." }
  waiting = match game.boats.size {
    0 => ""
    1 => " 1 family waits in a boat."
    else => " {game.boats.size} families wait in boats."
  }

  "An island on columns {ground.left + 1} to {ground.right}, with {houses}.{waiting}{warning}"
}

// The most pressing thing to do with this turn's mat.
pub fn advice(game: Game) -> Remark {
  spec is_stake_held = any mat in game.island.unmarked() { mat.span.covers(anchor) }
  spec has_parting_seam = any seam in 0..columns {
    game.island.ground.crosses(seam) and game.hold_of(seam) == :parting
  }

  // Whenever a seam is red, the advice speaks of it, unless the stake is about to be bare.
  claim if has_parting_seam {
    result.text.contains("red seam")
      or (result.text.contains("Cover the stake") and every mat in game.island.mats {
        not mat.span.covers(anchor) or game.island.is_marked(mat)
      })
  }

  // It never asks for seams that the mat can't cover, and says that they can't be only if it's so.
  claim if result.text.starts_with("Cover") { can_cover_parting_seams(game) }
  claim if game.turn > 0 and is_stake_held and has_parting_seam and not must_miss_a_seam(game) {
    if can_cover_parting_seams(game) {
      result.text.starts_with("Cover the ")
    } else {
      result.text.starts_with("Choose which red seam to cover")
        or result.text == "You can't cover every red seam, so save the most ground that you can."
    }
  }

  // On a last mat, it offers to house just as many families as the best place would. It asks for
  // the red seams too only if one place does both.
  spec waiting = game.boats.count(boat => game.turn - boat.since == 2)
  claim if waiting > 0 and is_stake_held {
    if must_miss_a_seam(game) {
      result.text
        == "Widen {offer(game, most_saved(game), waiting)} You'll have to miss a red seam."
    } else {
      result.text.ends_with(offer(game, most_saved(game), waiting))
    }
  }

  island = game.island
  parting = warnings.parting_seams(island)
  shortfall = game.columns_needed() - island.ground.width()
  if game.turn == 0 {
    return Remark {
      text: "The striped mat rots this turn. Tap or press Space to lay yours across the red seam.",
    }
  }

  if not island.unmarked().any(mat => mat.span.covers(anchor)) {
    return Remark {
      text: "The last mat on the stake is rotting. Cover the stake, or lose everything!",
      tone: :bad,
    }
  }

  if not game.boats.is_empty() { return Remark { text: advice_for_boats(game, parting.size) } }

  if shortfall > 0 {
    turns = seasons.turns_left(game.turn)
    when = if turns == 1 { "after this mat" } else { "in {turns} mats" }
    needed = shortfall.with_noun("column", "columns")
    return Remark {
      text: if parting.is_empty() {
        "A family arrives {when}. Widen the island by {needed}."
      } else {
        "{advice_for_seams(game, parting.size)}, and widen by {needed} for the family due {when}."
      },
    }
  }

  Remark {
    text: if parting.is_empty() {
      "No seam opens this turn, so get ahead of the rot."
    } else if lookahead.covering_places(game).is_empty() {
      "You can't cover every red seam, so save the most ground that you can."
    } else {
      "{advice_for_seams(game, parting.size)}."
    },
  }
}

// How the advice begins, when a seam is red.
fn advice_for_seams(game: Game, red_seams: Int) -> Text {
  if lookahead.covering_places(game).is_empty() { return "Choose which red seam to cover" }
  if red_seams == 1 { "Cover the red seam" } else { "Cover the {red_seams} red seams" }
}

// Some place would house a family on its last mat, but each that houses the most misses a red seam.
spec fn must_miss_a_seam(game: Game) -> Bool {
  not game.is_over() and most_saved(game) > 0 and every left in 0..=columns - game.mat_width() {
    saved_by(game, left) < most_saved(game) or not covers_parting_seams(game, left)
  }
}

// What the advice offers, if `housed` of the families on their last mat can be brought ashore.
spec fn offer(game: Game, housed: Int, waiting: Int) -> Str {
  families = if waiting == 1 { "1 family" } else { "{waiting} families" }
  if housed == 0 { return "It's too late to make room for {families}." }

  lacking = 3 * (game.houses.size + housed) - game.island.ground.width()
  room = if lacking == 1 { "1 column" } else { "{lacking} columns" }
  whom = if housed == waiting { families } else { "{housed} of {families}" }
  "by {room} with this mat to house {whom}."
}

// What it takes to house those with the fewest mats left, who are at the front of the queue. On
// their last mat, it only asks for what one place can do.
fn advice_for_boats(game: Game, red_seams: Int) -> Text {
  proved require not game.boats.is_empty()
  claim if red_seams > 0 { result.contains("red seam") }
  claim if result.starts_with("Cover") { can_cover_parting_seams(game) }
  claim if red_seams > 0 and not must_miss_a_seam(game) {
    result.starts_with(
      if can_cover_parting_seams(game) { "Cover the " } else { "Choose which red seam to cover" }
    )
  }

  spec on_last_mat = game.boats.count(boat => game.turn - boat.since == 2)
  claim if on_last_mat > 0 {
    if must_miss_a_seam(game) {
      result == "Widen {offer(game, most_saved(game), on_last_mat)} You'll have to miss a red seam."
    } else {
      result.ends_with(offer(game, most_saved(game), on_last_mat))
    }
  }

  mats = game.boats[0].mats_left(game.turn)
  waiting = game.boats.count(boat => boat.mats_left(game.turn) == mats)
  prove if on_last_mat > 0 { mats == 1 }
  prove if on_last_mat > 0 { waiting == on_last_mat }
  housed = if mats == 1 { most_saved(game) } else { waiting }
  families = waiting.with_noun("family", "families")
  cover = advice_for_seams(game, red_seams)
  if housed == 0 {
    too_late = "It's too late to make room for {families}."
    return if red_seams == 0 { too_late } else { "{cover}. {too_late}" }
  }

  shortfall = (game.houses.size + housed) * house_width - game.island.ground.width()
  when = if mats == 1 { "with this mat" } else { "within {mats} mats" }
  whom = if housed == waiting { families } else { "{housed} of {families}" }
  wanted = "{shortfall.with_noun("column", "columns")} {when} to house {whom}"
  prove if on_last_mat > 0 { offer(game, housed, waiting) == "by {wanted}." }
  if mats == 1 and not lookahead.covering_places(game).any(left => saved_by(game, left) == housed) {
    return "Widen by {wanted}. You'll have to miss a red seam."
  }

  if red_seams == 0 { "Widen by {wanted}." } else { "{cover}, and widen by {wanted}." }
}
