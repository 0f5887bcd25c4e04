// What the page reports during a game: the news, the advice, the figures that warn, and what a
// screen reader is told. Every game here is on lake 1.
import test_tabs { BrowserTab, css, wait }
import ./rules/round { Round }
import ./visits { advice, begin_with, figures, lay_at, news, playing }

with test_tabs

fn after_laying(places: [Int]) -> BrowserTab {
  tab = playing(frame_rate: 10)
  begin_with(tab, places)
  tab
}

test "the first advice says how to play" {
  expect advice(playing())
    == "The striped mat rots this turn. Tap or press Space to lay yours across the red seam."
}

test "the example in README.md goes as it says" {
  set_time_limit(120s)
  tab = playing(frame_rate: 10)
  expect tab.name_of(css("canvas")).starts_with("An island on columns 6 to 20, with 3 houses.")
  calm = "No seam opens this turn, so get ahead of the rot."
  last_news = "The edge rots away: 1 column lost. A new family moves in! The dry season: short reeds, but slow rot."
  var round = Round(1, :lively)
  for (place, told, columns, advised) in [
    (14, "Mended!", 17, "Cover the red seam."),
    (6, "Mended!", 17, calm),
    (10, "", 17, calm),
    (10, "", 17, "Cover the red seam."),
    (6, last_news, 16, calm),
  ] {
    lay_at(tab, edit round, place)
    expect news(tab).join(" ") == told and advice(tab) == advised
    expect figures(tab)[2] == "{columns} need 12"
  }

  expect figures(tab)[1] == "1" and tab.name_of(css("canvas")).ends_with("with 4 houses.")
}

test "the winds are announced after the turn's own news" {
  set_time_limit(120s)
  tab = after_laying([8, 7, 12, 5, 3, 3, 9, 14, 9, 18])
  expect news(tab) == ["Mended!", "The winds are here, and the mat comes in gusts."]
}

test "a second harvest is announced, and the stake's warning has the color of bad news" {
  set_time_limit(120s)
  tab = after_laying([1, 7, 0, 12, 3, 9, 2, 6, 1, 4, 0, 9, 7, 16, 13, 17, 14, 2, 2, 0])
  expect news(tab) == ["Mended!", "Harvest time: the reeds are long."]
  expect tab.texts(css(".advice.tone-bad"))
    == ["The last mat on the stake is rotting. Cover the stake, or lose everything!"]
  expect tab.name_of(css("canvas"))
    == "An island on columns 1 to 24, with 5 houses. About to open after column 12, 13."
}

test "while the island drifts off with 4 families, 3 of 3 are lost and there's no advice" {
  set_time_limit(120s)
  tab = after_laying([0, 14, 18, 3, 15, 3, 0, 18, 13, 4, 6])
  wait(1s)
  expect news(tab).last() == "No room: 4 families had to leave."
  expect figures(tab)[3] == "3 of 3" and tab.count(css(".advice")) == 0
  expect tab.name_of(css("canvas")) == "Open water, where the island was."
}

test "a game that's lost on a season's last mat has no forecast, and that season doesn't count" {
  set_time_limit(120s)
  tab = after_laying([12, 14, 1, 3, 2, 14, 1, 4, 19, 19, 9, 16, 0, 18, 17])
  expect news(tab)
    == ["That mat overlapped nothing that lasted, and floats off.", "2 families row away for good."]
  wait(2s)
  expect tab.is_visible("2 seasons afloat") and tab.is_visible("You laid 15 mats on lake 1.")
}

test "a figure has the color of a warning when columns are short, or one more loss ends the game" {
  set_time_limit(120s)
  (places, warnings) = each<(List<Int>, List<Text>)>(
    ([14], []),
    ([6], ["10 need 12"]),
    ([0, 0, 0, 0, 0], ["5 need 6", "2 of 3"]),
  )
  expect after_laying(places).texts(css(".figures .short dd")) == warnings
}
