import test_tabs { BrowserTab, css, open_tab, wait }
import ./rules/players { nearly_lost }
import ./rules/round { Round }
import ./visits {
  at_title, begin_with, lay_all, lose, lose_and_wait, play_first_season, playing, records_key,
  store_records,
}

with test_tabs

fn saved(tab: BrowserTab) -> Text? { tab.stored(:local, records_key) }

fn best_shown(tab: BrowserTab) -> List<Text> { tab.texts(css(".best")) }

test "a record is kept for its own pace, even if the page is closed in mid-game" {
  set_time_limit(120s)
  tab = playing()
  play_first_season(tab)
  tab.reload()
  expect best_shown(tab) == ["Your best at this pace is 1 season."]
  tab.click("Gentle")
  expect best_shown(tab).is_empty()
}

test "beating the record is announced" {
  set_time_limit(120s)
  tab = playing()
  play_first_season(tab)
  lose_and_wait(tab)
  expect best_shown(tab) == ["That's a new record!"]
}

test "a worse game leaves the record alone" {
  set_time_limit(120s)
  tab = open_tab("/?lake=1")
  store_records(tab, gentle: 9, lively: 4)
  tab.click("Start")
  lose(tab)
  expect best_shown(tab) == ["Your best at this pace is 4 seasons."]
}

test "a game that only equals the record isn't a new one" {
  set_time_limit(120s)
  tab = playing()
  store_records(tab, lively: 1)
  lose(tab)
  expect tab.is_visible("1 season afloat") and not tab.is_visible("That's a new record!")
}

test "a gentle game beats the gentle record, and leaves a higher lively one alone" {
  set_time_limit(120s)
  tab = at_title()
  store_records(tab, lively: 9)
  tab.click("Gentle")
  tab.click("Start")
  begin_with(tab, [14, 6, 10, 10, 6], pace: :gentle)
  expect saved(tab) == `{"gentle":1,"lively":9}`
  lose_and_wait(tab)
  expect best_shown(tab) == ["That's a new record!"]

  tab.click("Play again")
  lose(tab)
  expect best_shown(tab) is [line] and line.starts_with("Your best at this pace is")
}

test "records that another tab sets in mid-game aren't overwritten" {
  set_time_limit(120s)
  (theirs, merged) = each(
    (`{"gentle":7,"lively":0}`, `{"gentle":7,"lively":1}`),
    (`{"gentle":0,"lively":5}`, `{"gentle":0,"lively":5}`),
  )
  tab = playing()
  tab.store(:local, records_key, theirs)
  play_first_season(tab)
  expect saved(tab) == merged
}

test "records that can't be read count as none" {
  tab = open_tab("/")
  store_records(tab, lively: 2)
  expect best_shown(tab) == ["Your best at this pace is 2 seasons."]
  tab.store(:local, records_key, each("reeds", `{"lively":-1}`))
  tab.reload()
  expect best_shown(tab).is_empty() and tab.is_visible("Start")
}

test "the game goes on when its record can't be saved" {
  set_time_limit(120s)
  tab = playing()
  tab.set_storage_full(true)
  play_first_season(tab)
  expect saved(tab) is none and tab.texts(css("#score dd")) == ["1"]
}

test "a game that's worse than another tab's isn't called a new record" {
  set_time_limit(120s)
  tab = playing(frame_rate: 10)
  store_records(tab, lively: 9)
  begin_with(tab, nearly_lost + [19])
  wait(2s)
  expect tab.is_visible("1 season afloat")
  expect best_shown(tab) == ["Your best at this pace is 9 seasons."]
}

test "a record is announced just if this game was the first to reach the best score" {
  set_time_limit(120s)

  // The other tab saves a lower, an equal or a higher score, before or after this one's fifth mat.
  (theirs, mats_before_theirs) = each((0, 4), (1, 4), (2, 4), (1, 5), (2, 5))
  tab = playing(frame_rate: 10)
  places = nearly_lost + [19]
  var round = Round(1, :lively)
  lay_all(tab, edit round, places[..mats_before_theirs])
  store_records(tab, lively: theirs)
  lay_all(tab, edit round, places[mats_before_theirs..])
  wait(2s)
  is_first = theirs < 1 or (theirs == 1 and mats_before_theirs == 5)
  expect tab.is_visible("That's a new record!") == is_first
}
