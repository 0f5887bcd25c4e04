import ./rules/game { Lake }
import ./rules/players { Turn, replayed }

// The news of the last of these turns, and the advice for the next.
fn said_after(places: [Int]) -> (List<Text>, Text) {
  Turn { outcome, after, .. } = players.last_turn(places)
  (news(outcome, after).map(remark => remark.text), advice(after).text)
}

test "a mend, a quiet turn and a miss are each told as they were" {
  expect said_after([14]) == (["Mended!"], "Cover the red seam.")
  expect said_after([14, 6]).1 == "No seam opens this turn, so get ahead of the rot."
  expect said_after([14, 6, 10, 10, 4]).0.first() == "Mended! You've earned a long mat."
  expect said_after([14, 6, 9]).0.is_empty()
  expect said_after([11, 9, 0]).0.is_empty()
  expect said_after([14, 0]).0 == ["A section drifts away."]
  expect said_after([7, 8, 18]).0 == ["That mat overlapped nothing that lasted, and floats off."]
}

test "an edge that rots away is told, with the columns that it took" {
  expect said_after([14, 6, 10, 10, 6]).0 == [
    "The edge rots away: 1 column lost.",
    "A new family moves in!",
    "The dry season: short reeds, but slow rot.",
  ]
  expect said_after([10, 8, 10, 10, 9, 10, 10, 10]).0 == ["The edge rots away: 2 columns lost."]
}

test "a mat that floats off doesn't hide an edge that rots away" {
  expect said_after([6]).0 == ["A section drifts away."]
  expect said_after([6, 9, 9, 9, 17]).0 == [
    "That mat floats off, and the edge rots away: 1 column lost.",
    "No room: the new family waits in its boat.",
    "The dry season: short reeds, but slow rot.",
  ]
}

test "the player is told how much room a new family needs, and when" {
  expect said_after([6]).1 == "A family arrives in 4 mats. Widen the island by 2 columns."
  expect said_after([15, 6, 6, 5]).1
    == "A family arrives after this mat. Widen the island by 2 columns."
  expect said_after([15, 6, 6, 6, 6]).0 == [
    "The edge rots away: 1 column lost.",
    "No room: the new family waits in its boat.",
    "The dry season: short reeds, but slow rot.",
  ]
}

test "a red seam and a family with no room are both advised of" {
  expect said_after([each(15, 16)]).1
    == "Cover the red seam, and widen by 2 columns for the family due in 4 mats."
  expect said_after([15, 6, 6, 6]).1
    == "Cover the red seam, and widen by 2 columns for the family due after this mat."
  expect said_after([1, 14, 12, 16, 15, 0, 17, 12, 2, 3]).1
    == "Cover the 2 red seams, and widen by 2 columns for the family due in 5 mats."
}

test "while anyone waits, the advice is for those with the fewest mats left" {
  expect said_after([15, 15]).1 == "Widen by 4 columns within 3 mats to house 2 families."
  expect said_after([15, 15, 10, 3]).1 == "Widen by 2 columns with this mat to house 1 family."
  expect said_after([4, 8, 16, 8, 15, 11, 10, 3, 10, 11, 1, 10, 9, 1]).1
    == "Cover the red seam, and widen by 3 columns with this mat to house 1 family."
  expect said_after([11, 8, 10, 10, 9, 10, 10, 10, 10, 10, 10]).1
    == "Cover the 2 red seams, and widen by 1 column within 2 mats to house 1 family."
  expect said_after(players.full_village + [18]).1
    == "Cover the 2 red seams, and widen by 7 columns within 3 mats to house 3 families."
  expect said_after(players.full_village + [18, 15, 9]).1
    == "Widen by 4 columns with this mat to house 2 families."
  expect said_after([4, 3, 18, 16, 4, 17, 6, 21, 5, 15]).1.contains("Cover the stake")
}

test "on a last mat, the advice asks only for the room that some place can make" {
  places: List<Int> = [16, 8, 15, 18, 18, 18, 1, 18, 17]
  expect said_after(places).1 == "Widen by 6 columns within 2 mats to house 2 families."
  expect said_after(places + [2]).1 == "Widen by 3 columns with this mat to house 1 of 2 families."
  expect said_after(places + [2, 4]).0 == ["1 family comes ashore!", "1 family rows away for good."]

  three_boats: List<Int> = [2, 14, 3, 16, 0, 19, 0, 10, 15, 4, 3]
  expect said_after(three_boats).1 == "Widen by 5 columns with this mat to house 2 of 3 families."
  expect said_after(three_boats + [13]).0
    == ["2 families come ashore!", "1 family rows away for good."]
}

test "a family with more mats left isn't counted in the advice for a last mat" {
  expect said_after([8, 15, 8, 7, 0, 18, 1, 7, 17, 1, 1, 13, 17, 5, 11, 3]).1
    == "Widen by 3 columns with this mat to house 1 of 2 families."
}

test "one place that houses everyone is enough" {
  places: List<Int> = [15, 0, 11, 9, 3, 19, 2, 20, 12, 16, 11, 0, 5, 3, 2, 14, 12]
  expect said_after(places).1 == "Widen by 4 columns with this mat to house 2 families."
  expect said_after(places + [7]).0.has("2 families come ashore!")
}

test "it's too late if no place would bring a family ashore" {
  expect said_after(players.wide_island).1 == "It's too late to make room for 1 family."
  expect said_after(players.wide_island + [0]).0.has("1 family rows away for good.")
}

test "a red seam is still spoken of when some or all of the families can't be saved" {
  expect said_after([9, 1, 2, 12, 3, 5, 18, 7, 6, 11, 3, 1, 2, 1]).1
    == "Cover the red seam, and widen by 2 columns with this mat to house 1 of 2 families."
  expect said_after([13, 12, 11, 8, 2, 13, 18, 2, 17, 16, 18, 18, 15, 4, 7, 5, 16]).1
    == "Cover the 2 red seams, and widen by 1 column with this mat to house 1 of 2 families."
  expect said_after([7, 18, 8, 8, 18, 15, 18]).1
    == "Cover the red seam. It's too late to make room for 1 family."
  expect said_after([9, 8, 14, 9, 0, 18, 4, 12, 13, 6, 2, 19, 7, 18, 2, 4, 7]).1
    == "Cover the red seam. It's too late to make room for 2 families."
  expect said_after([16, 9, 17, 8, 18, 15, 9]).1
    == "Cover the 2 red seams. It's too late to make room for 1 family."
}

test "a last mat that can't both cover the seams and house the family is told to miss one" {
  places: List<Int> = [
    17, 2, 9, 7, 0, 10, 14, 17, 0, 8, 7, 0, 16, 9, 10, 10, 9, 10, 3, 6, 4, 0, 1, 9, 3, 7, 21, 10, 0,
    21, 3, 2, 19, 5, 7, 20, 18,
  ]
  advised = "Widen by 2 columns with this mat to house 1 family. You'll have to miss a red seam."
  expect said_after(places).1 == advised
  expect said_after([12, 0, 13, 18, 16, 5, 11, 20, 4, 11, 3, 14, 15, 11, 4, 14, 17]).1 == advised

  // Only 0 covers both seams.
  expect replayed(places + [0]).game.is_over()
  expect not replayed(places + [11]).game.is_over()
  expect said_after(places + [11]).0
    == ["The edge rots away: 2 columns lost.", "1 family comes ashore!"]
}

test "a seam has to be missed even to house only some of the families" {
  places = [
    7, 2, 13, 14, 14, 0, 10, 12, 13, 2, 14, 13, 12, 13, 5, 6, 18, 20, 4, 12, 1, 13, 1, 4, 18, 13,
    16,
  ]
  expect said_after(places).1
    == "Widen by 2 columns with this mat to house 1 of 2 families. You'll have to miss a red seam."
}

test "a last mat is asked to cover and to widen when one place does both" {
  expect said_after([15, 8, 7, 9, 9, 8, 8]).1
    == "Cover the red seam, and widen by 2 columns with this mat to house 1 family."
}

test "seams that no place covers are left for the ground that can be saved" {
  places: List<Int> = [9, 3, 0, 18, 1, 8, 16, 3, 0, 11, 5, 15, 20, 2, 14, 5, 3, 12]
  expect said_after(places).1
    == "You can't cover every red seam, so save the most ground that you can."

  // The seams after columns 1, 2 and 12 are red. A mat at 0 covers two of them, and one at 7 just
  // one.
  widths = [0, 7].map(left => replayed(places + [left]).game.island.ground.width())
  expect widths == [13, 23]
}

test "seams that one place covers are simply asked for" {
  expect said_after([8, 11, 12, 8, 18, 15, 1]).1 == "Cover the 2 red seams."
}

test "while a family waits, seams that no place covers are a choice" {
  expect said_after([1, 8, 9, 15, 6, 17, 11, 3, 19, 1, 4, 5, 4, 18, 12, 0]).1
    == "Choose which red seam to cover, and widen by 2 columns within 3 mats to house 1 family."
  places = [
    8, 19, 2, 13, 11, 7, 1, 12, 7, 18, 18, 7, 16, 18, 7, 1, 5, 1, 7, 5, 10, 10, 5, 5, 12, 6, 10,
  ]
  expect said_after(places).1
    == "Choose which red seam to cover. It's too late to make room for 1 family."
}

// A slow model of the rot and the drift, which spreads out from the stake one overlap at a time.
fn ground_after(game: Game, left: Int) -> (Int, Int) {
  var spans = game.island.unmarked().map(mat => (Int(mat.span.left), Int(mat.span.right)))
  spans.push((left, left + game.mat_width()))

  var low = 12, high = 13
  for _ in spans {
    for (from, to) in spans {
      if from < high and low < to { (low, high) = (min(low, from), max(high, to)) }
    }
  }

  (low, high)
}

// For each place, how many more houses would fit, and whether every red seam would be covered,
// which is to say that no ground would be lost.
fn prospects(game: Game) -> List<(Int, Bool)> {
  ground = game.island.ground
  List.filled_by(26 - game.mat_width(), left => {
    (low, high) = ground_after(game, left)
    ((high - low) / 3 - game.houses.size, low <= ground.left and ground.right <= high)
  })
}

test "in any game, the advice for a last mat is what a slow model gives" (
  lake: Lake,
  steady_turns: u8,
) {
  set_time_limit(120s)
  for turn in players.tiring_turns(lake, steady_turns) {
    game = turn.before
    on_last_mat = game.boats.count(boat => game.turn - boat.since == 2)
    said = advice(game).text
    if on_last_mat == 0 or said.contains("Cover the stake") {
      expect ["too late", "with this mat", "have to miss"].all(it => not said.contains(it))
    } else {
      places = prospects(game)
      housed = min(places.map(it => it.0).max() else 0, on_last_mat)
      lacking = 3 * (game.houses.size + housed) - game.island.ground.width()
      expect housed <= 0 or 0 < lacking <= game.mat_width()
      asked = "by {lacking.with_noun("column", "columns")} with this mat to house"
      families = on_last_mat.with_noun("family", "families")
      offered = if housed < on_last_mat {
        "{asked} {housed} of {families}."
      } else {
        "{asked} {families}."
      }

      if housed <= 0 {
        expect said.ends_with("It's too late to make room for {families}.")
      } else if places.any(((room, covers)) => covers and room >= housed) {
        expect said.ends_with(offered)
      } else {
        expect said == "Widen {offered} You'll have to miss a red seam."
      }
    }
  }
}

test "in any game, the advice asks for every red seam just when some place would lose no ground" (
  lake: Lake,
  steady_turns: u8,
) {
  set_time_limit(120s)
  for turn in players.tiring_turns(lake, steady_turns) {
    game = turn.before
    said = advice(game).text
    seams = warnings.parting_seams(game.island).size
    can_keep_all = prospects(game).any(it => it.1)
    if game.turn == 0 {
      expect can_keep_all
    } else if seams > 0 and not said.contains("Cover the stake") and not said.contains("to miss") {
      cover = if seams == 1 { "Cover the red seam" } else { "Cover the {seams} red seams" }
      if not game.boats.is_empty() or game.columns_needed() > game.island.ground.width() {
        begins = if can_keep_all { cover } else { "Choose which red seam to cover" }
        expect said.starts_with("{begins}, and widen by") or said.starts_with("{begins}. It's too")
      } else if can_keep_all {
        expect said == "{cover}."
      } else {
        expect said == "You can't cover every red seam, so save the most ground that you can."
      }
    }
  }
}

test "the families' news is in the order that it happened, between the island's and the season's" {
  expect said_after([15, 15]).0
    == ["A section drifts away.", "No room: 2 families take to the boats."]
  expect said_after([0, 0, 14]).0 == ["2 families come ashore!"]
  expect said_after([0, 19, 18, 17, 10]).0 == [
    "1 family comes ashore!",
    "1 family rows away for good.",
    "No room: the new family waits in its boat.",
    "The dry season: short reeds, but slow rot.",
  ]
  expect said_after([7, 18, 8, 8, 18, 15, 18, 15]).0 == [
    "That mat floats off, and the edge rots away: 1 column lost.",
    "No room: 1 family takes to the boats.",
    "1 family rows away for good.",
  ]
  expect said_after([0, 0, 0, 0, 0]).0.has("2 families row away for good.")
}

test "when the island slips its stake, one line counts those in houses and in boats" {
  expect said_after([4, 3, 18, 16, 4, 17, 6, 21, 5, 15, 7]).0
    == ["Nothing holds the stake. The island drifts away.", "No room: 4 families had to leave."]
}

test "the description counts those who wait" {
  var game = Game(1)
  _ = game.play(15)
  expect not description(game).contains("boat")
  _ = game.play(15)
  expect description(game)
    == "An island on columns 11 to 15, with 1 house. 2 families wait in boats."
  _ = game.play(10)
  expect description(game).contains("with 2 houses. 1 family waits in a boat.")
}

test "a bare stake is warned of a turn ahead" {
  var game = Game(1)
  _ = game.play(7)
  while not game.is_over() {
    warning = advice(game)
    outcome = game.play(if game.turn == 1 { 9 } else { 12 - game.mat_width() })
    expect (warning.tone == :bad) == game.island.mats.is_empty()
    if game.island.mats.is_empty() {
      expect news(outcome, game)[0].text == "Nothing holds the stake. The island drifts away."
    }
  }

  expect game.island.mats.is_empty()
}

test "in any game, the description lists just the seams that a mat has to cross" (
  lake: Lake,
  bytes: List<u8>,
) {
  for turn in players.random_turns(lake, bytes) {
    game = turn.before
    listed = description(game).cut_text("About to open after column ").1 else ""
    seams = listed.replace(".", "").split(',').list().filter_map(it => it.trim().to_int())
    advised = advice(game).text
    if ["No seam", "A family", "Widen"].any(it => advised.starts_with(it)) {
      expect seams.is_empty() == not advised.ends_with("You'll have to miss a red seam.")
    }

    if advised.starts_with("Cover the") {
      named = if seams.size == 1 { "the red seam" } else { "the {seams.size} red seams" }
      expect advised.starts_with("Cover {named}.") or advised.starts_with("Cover {named},")
    }

    left = turn.place()
    is_covered = seams.all(seam => left < seam < left + game.mat_width())
    expect turn.after.island.ground.contains(game.island.ground) == is_covered
  }
}

test "in any game, the news begins with lost ground just when some is lost, and counts it right" (
  lake: Lake,
  bytes: List<u8>,
) {
  for Turn { before, outcome, after } in players.random_turns(lake, bytes) {
    (had, has) = (before.island.ground, after.island.ground)
    lost = List
      .filled_by(columns, column => had.covers(column) and not has.covers(column))
      .count(it => it)

    headline = news(outcome, after).first() else Remark { text: "" }
    is_of_ground = headline.text.contains("drifts away") or headline.text.contains("rots away")
    expect (headline.tone == :bad and is_of_ground) == (lost > 0)
    if headline.text.contains("rots away") {
      expect headline.text.cut_text(": ").1 == "{lost.with_noun("column", "columns")} lost."
      expect headline.text.contains("floats off") == not outcome.change.drifted.is_empty()
    }
  }
}
