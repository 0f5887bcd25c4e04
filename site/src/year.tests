// Plays a whole year on the page, beside a copy of the game that says when to press.
import test_tabs { css, wait }
import ./rules/players
import ./rules/round { Round }
import ./visits { figures, lay_at, news, playing }

with test_tabs

test "a year of good play goes through every season, and houses two more families" {
  set_time_limit(300s)
  tab = playing(frame_rate: 10)
  var round = Round(1, :lively), calendar = List<Text>(), told = List<Text>()
  for _ in 0..4 {
    for _ in 0..5 {
      lay_at(tab, edit round, players.best_place(round.game))
      told.append(news(tab))
      expect figures(tab)[2].starts_with("{round.game.island.ground.width()} need")
    }

    shown = figures(tab)
    calendar.push(
      "{tab.texts(css("#season dt"))[0]}, {shown[0]}, {shown[1]} afloat, {shown[3]} lost"
    )
  }

  expect calendar == [
    "Year 1, Dry season, 1 afloat, 0 of 3 lost",
    "Year 1, Winds, 2 afloat, 0 of 3 lost",
    "Year 1, Rains, 3 afloat, 0 of 3 lost",
    "Year 2, Harvest, 4 afloat, 0 of 3 lost",
  ]
  expect figures(tab)[2].ends_with("need 18")
  expect told.count(line => line == "A new family moves in!") == 2
}
