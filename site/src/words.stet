// What the page says about a game.
import ./rules/asks { Ask, LastMat, Room, Seams }
import ./rules/game { Game, Outcome }
import ./rules/lookahead { can_cover_parting_seams, most_saved, must_miss_a_seam }
import ./rules/mat { anchor, columns }
import ./rules/seasons { Season }
import ./rules/warnings

pub type Tone = plain | good | bad

pub data Remark { text: Text, tone: Tone = :plain }

table forecast(season: Season) -> Str {
  :harvest => "Harvest time: the reeds are long."
  :dry     => "The dry season: short reeds, but slow rot."
  :winds   => "The winds are here, and the mat comes in gusts."
  :rains   => "The rains are here. Two mats may rot at once."
}

// What came of a turn, where `game` is as the turn left it.
pub fn news(outcome: Outcome, game: Game) -> List<Remark> {
  // Whenever ground is lost, the news begins by saying that it went away, in the color of a loss.
  claim if outcome.columns_lost > 0 {
    result.size > 0
      and result[0].tone == :bad
      and (result[0].text.contains("drifts away") or result[0].text.contains("edge rots away"))
  }

  var remarks = List<Remark>()
  if island_news(outcome, game) is some(remark) { remarks.push(remark) }
  remarks.append(family_news(outcome, game))

  if seasons.is_first_of_season(game.turn) and not game.is_over() {
    remarks.push(Remark { text: forecast(game.season()) })
  }

  remarks
}

fn island_news(outcome: Outcome, game: Game) -> Remark? {
  change = outcome.change
  if game.island.has_slipped() {
    return Remark { text: "Nothing holds the stake. The island drifts away.", tone: :bad }
  }

  lost = columns_text(outcome.columns_lost)
  if change.drifted == [change.laid] {
    text = if outcome.columns_lost > 0 {
      "That mat floats off, and the edge rots away: {lost} lost."
    } else {
      "That mat overlapped nothing that lasted, and floats off."
    }

    return Remark { text, tone: :bad }
  }

  if not change.drifted.is_empty() { return Remark { text: "A section drifts away.", tone: :bad } }
  if outcome.columns_lost > 0 {
    return Remark { text: "The edge rots away: {lost} lost.", tone: :bad }
  }

  if not outcome.is_mend { return none }
  Remark {
    text: if game.has_long_mat() { "Mended! You've earned a long mat." } else { "Mended!" },
    tone: :good,
  }
}

fn family_news(outcome: Outcome, game: Game) -> List<Remark> {
  if game.island.has_slipped() {
    everyone = families_text(outcome.lost.size)
    return [Remark { text: "No room: {everyone} had to leave.", tone: :bad }]
  }

  var remarks = List<Remark>()
  if not outcome.displaced.is_empty() {
    they_take = outcome.displaced.size.with_noun("family takes", "families take")
    remarks.push(Remark { text: "No room: {they_take} to the boats.", tone: :bad })
  }

  if not outcome.ashore.is_empty() {
    they_come = outcome.ashore.size.with_noun("family comes", "families come")
    remarks.push(Remark { text: "{they_come} ashore!", tone: :good })
  }

  if not outcome.lost.is_empty() {
    they_row = outcome.lost.size.with_noun("family rows", "families row")
    remarks.push(Remark { text: "{they_row} away for good.", tone: :bad })
  }

  match outcome.arrival {
    :settled(_) => remarks.push(Remark { text: "A new family moves in!", tone: :good })
    :waiting(_) =>
      remarks.push(Remark { text: "No room: the new family waits in its boat.", tone: :bad })
    :nobody => {}
  }

  remarks
}

// The picture in words, for someone who can't see it. Columns are counted from 1 here.
pub fn description(game: Game) -> Text {
  if game.island.has_slipped() { return "Open water, where the island was." }

  ground = game.island.ground
  houses = game.houses.size.with_noun("house", "houses")
  seams = warnings.parting_seams(game.island).map(seam => "{seam}").join(", ")
  warning = if seams.is_empty() { "" } else { " About to open after column {seams}." }
  waiting = match game.boats.size {
    0 => ""
    1 => " 1 family waits in a boat."
    else => " {game.boats.size} families wait in boats."
  }

  "An island on columns {ground.left + 1} to {ground.right}, with {houses}.{waiting}{warning}"
}

// The most pressing thing to do with this turn's mat.
pub fn advice(game: Game) -> Remark {
  spec is_stake_held = any mat in game.island.unmarked() { mat.span.covers(anchor) }
  spec has_parting_seam = any seam in 0..columns {
    game.island.ground.crosses(seam) and game.hold_of(seam) == :parting
  }

  // Whenever a seam is red, the advice speaks of it, unless the stake is about to be bare.
  claim if has_parting_seam {
    result.text.contains("red seam")
      or (result.text.contains("Cover the stake") and every mat in game.island.mats {
        not mat.span.covers(anchor) or game.island.is_marked(mat)
      })
  }

  // It never asks for seams that the mat can't cover, and says that they can't be only if it's so.
  claim if result.text.starts_with("Cover") { can_cover_parting_seams(game) }
  claim if game.turn > 0 and is_stake_held and has_parting_seam and not must_miss_a_seam(game) {
    if can_cover_parting_seams(game) {
      result.text.starts_with("Cover the ")
    } else {
      result.text.starts_with("Choose which red seam to cover")
        or (game.boats.is_empty()
          and result.text
            == "You can't cover every red seam, so save the most ground that you can.")
    }
  }

  // On a last mat, it offers to house just as many families as the best place would. It asks for
  // the red seams too only if one place does both.
  spec on_last_mat = game.boats.count(boat => game.turn - boat.since == 2)
  spec housed = most_saved(game)
  spec lacking = 3 * (game.houses.size + housed) - game.island.ground.width()
  claim if on_last_mat > 0 and is_stake_held {
    if must_miss_a_seam(game) {
      result.text == "Widen {offer(lacking, housed, on_last_mat)} You'll have to miss a red seam."
    } else {
      result.text.ends_with(offer(lacking, housed, on_last_mat))
    }
  }

  ask = asks.most_pressing(game)
  Remark { text: wording(ask), tone: if ask is :bare_stake { :bad } else { :plain } }
}

// The claims of this and its helpers are steps toward those of `advice`.
fn wording(ask: Ask) -> Text {
  claim if ask.seams() is not none { result.contains("red seam") }
  claim if result.starts_with("Cover") { ask.seams() is some(:within_reach(_, _)) }
  claim if ask.seams() is some(:within_reach(_, _)) { result.starts_with("Cover the ") }
  claim if ask.seams() is some(:too_far_apart) and ask is not :seams_alone(_) {
    result.starts_with("Choose which red seam to cover")
  }

  match ask {
    :first_mat =>
      "The striped mat rots this turn. Tap or press Space to lay yours across the red seam."
    :bare_stake => "The last mat on the stake is rotting. Cover the stake, or lose everything!"
    :last_mat(chance) => last_mat_wording(chance)
    :room_for_boats(seams, lacking, families, mats) => {
      whom = families_text(families)
      "{widen(seams)} by {columns_text(lacking)} within {mats} mats to house {whom}."
    }
    :room_for_newcomer(none, lacking, mats) =>
      "A family arrives {arrival_time(mats)}. Widen the island by {columns_text(lacking)}."
    :room_for_newcomer(seams, lacking, mats) =>
      "{widen(seams)} by {columns_text(lacking)} for the family due {arrival_time(mats)}."
    :seams_alone(none) => "No seam opens this turn, so get ahead of the rot."
    :seams_alone(some(:too_far_apart)) =>
      "You can't cover every red seam, so save the most ground that you can."
    :seams_alone(some(seams)) => "{cover(seams)}."
  }
}

fn last_mat_wording(chance: LastMat) -> Text {
  match chance {
    :room(seams, room) => "{widen(seams)} {with_this_mat(room)}"
    :room_but_not_seams(room) => "Widen {with_this_mat(room)} You'll have to miss a red seam."
    :too_late(none, families) => too_late(families)
    :too_late(some(seams), families) => "{cover(seams)}. {too_late(families)}"
  }
}

fn cover(seams: Seams) -> Text {
  claim result.contains("red seam")

  match seams {
    :within_reach(1, _) => "Cover the red seam"
    :within_reach(count, _) => "Cover the {count} red seams"
    :too_far_apart => "Choose which red seam to cover"
  }
}

fn widen(seams: Seams?) -> Text {
  if seams is some(parting) { "{cover(parting)}, and widen" } else { "Widen" }
}

fn with_this_mat(room: Room) -> Text {
  claim if 0 < room.housed and 0 < room.columns <= columns and 0 < room.families <= 8 {
    result == offer(room.columns, room.housed, room.families)
  }

  families = families_text(room.families)
  whom = if room.housed == room.families { families } else { "{room.housed} of {families}" }
  "by {columns_text(room.columns)} with this mat to house {whom}."
}

fn too_late(families: Int) -> Text { "It's too late to make room for {families_text(families)}." }

fn arrival_time(mats: Int) -> Text {
  if mats == 1 { "after this mat" } else { "in {mats} mats" }
}

fn columns_text(count: Int) -> Text { count.with_noun("column", "columns") }

fn families_text(count: Int) -> Text { count.with_noun("family", "families") }

// What the advice offers, if `housed` of the families on their last mat can be brought ashore, and
// the island is `lacking` so many columns for them.
spec fn offer(lacking: Int, housed: Int, on_last_mat: Int) -> Str {
  families = if on_last_mat == 1 { "1 family" } else { "{on_last_mat} families" }
  if housed == 0 { return "It's too late to make room for {families}." }

  room = if lacking == 1 { "1 column" } else { "{lacking} columns" }
  whom = if housed == on_last_mat { families } else { "{housed} of {families}" }
  "by {room} with this mat to house {whom}."
}
