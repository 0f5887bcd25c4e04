import test_tabs { BrowserTab, css, open_tab, wait }
import ./rules/players { nearly_lost }
import ./rules/round { Round }
import ./visits {
  at_title, begin_with, continuing, figures, lay_at, lose, lose_and_wait, mats_laid, playing,
  store_records,
}

with test_tabs

fn offered(tab: BrowserTab) -> List<Text> { tab.texts(css(".kept p")) }

fn give_up(tab: BrowserTab) {
  if not tab.is_visible("Resume") { tab.press("escape") }
  tab.press_in("Give up this island", "enter")
}

fn after_a_gentle_season() -> BrowserTab {
  tab = playing(frame_rate: 10, pace: :gentle)
  begin_with(tab, [14, 6, 10, 10, 6], pace: :gentle)
  tab
}

test "with nothing kept, Start has the focus" {
  tab = open_tab("/")
  expect tab.texts(css("button"))[0] == "Start" and tab.is_focused("Start")
  expect not tab.is_visible("Continue")
}

test "after a reload, Continue goes on with the same game" {
  set_time_limit(120s)
  tab = after_a_gentle_season()
  island = tab.name_of(css("canvas"))
  tab.reload()
  expect offered(tab) == ["Lake 1, gentle pace, 5 mats laid."]
  expect tab.texts(css("button"))[0] == "Continue" and tab.is_focused("Continue")

  tab.press("space")
  expect figures(tab) == ["Dry season", "1", "16 need 12", "0 of 3", ""]
  expect mats_laid(tab) == "0 of 5 mats laid this season"
  expect tab.name_of(css("canvas")) == island and island.contains("with 4 houses")
  expect tab.attribute(css("#mends .pips"), "aria-label") == "2 of 3 mends"
  expect tab.count(css(".news p")) == 0

  // A mat of 6 columns sets off from column 19, and goes about 4 columns in a second.
  wait(1100ms)
  tab.press("space")
  expect (tab.stored(:unsent, key) else "").contains("[14,6,10,10,6,15]")
}

test "Start leaves the kept game alone until its first mat, and giving up leaves none" {
  set_time_limit(120s)
  tab = after_a_gentle_season()
  tab.visit("/?lake=42&pace=lively")
  expect offered(tab) == ["Lake 1, gentle pace, 5 mats laid."]
  tab.click("Start")
  tab.reload()
  expect offered(tab) == ["Lake 1, gentle pace, 5 mats laid."]
  tab.click("Start")
  give_up(tab)
  expect offered(tab) == ["Lake 1, gentle pace, 5 mats laid."]

  tab.press_in("Start", "enter")
  tab.press("space")
  tab.reload()
  expect offered(tab) == ["Lake 42, lively pace, 1 mat laid."]
  tab.click("Continue")
  give_up(tab)
  expect not tab.is_visible("Continue") and tab.is_focused("Start")
  tab.reload()
  expect not tab.is_visible("Continue")
}

test "a continued game has its own lake and pace, and Play again keeps that pace" {
  set_time_limit(120s)
  tab = playing(pace: :gentle)
  tab.press("space")
  tab.visit("/?lake=42&pace=lively")
  tab.click("Continue")
  lose_and_wait(tab)
  tab.click("Challenge a friend")
  expect (tab.copied() else "").ends_with("/?lake=1&pace=gentle")
  tab.click("Play again")
  tab.press("space")
  tab.reload()
  expect offered(tab) == ["Lake 42, gentle pace, 1 mat laid."]
}

test "a reload while a section is drifting doesn't take back the mat" {
  tab = playing(frame_rate: 10)
  begin_with(tab, [16])
  wait(500ms)
  tab.reload()
  tab.click("Continue")
  expect figures(tab)[2] == "10 need 12"
  expect tab.is_visible("Cover the red seam, and widen by 2 columns for the family due in 4 mats.")
}

test "the ending of a continued game has every turn and its record, and then none is kept" {
  set_time_limit(120s)
  (theirs, verdict) = each((1, "That's a new record!"), (2, "Your best at this pace is 2 seasons."))
  tab = playing(frame_rate: 10)
  begin_with(tab, nearly_lost)
  store_records(tab, lively: theirs)
  tab.reload()
  tab.click("Continue")
  tab.press("space")
  wait(2s)
  expect tab.is_visible("1 season afloat") and tab.is_visible("You laid 8 mats on lake 1.")
  expect tab.texts(css(".best")) == [verdict]
  expect tab.count(css("figure g")) == 8
  tab.reload()
  expect tab.is_visible("Start") and not tab.is_visible("Continue")
}

test "a continued game that only equaled the record isn't a new one" {
  set_time_limit(120s)
  tab = playing(frame_rate: 10)
  store_records(tab, lively: 1)
  begin_with(tab, nearly_lost)
  tab.reload()
  tab.click("Continue")
  tab.press("space")
  wait(2s)
  expect tab.texts(css(".best")) == ["Your best at this pace is 1 season."]
}

test "a reload doesn't take back the mat that lost the game" {
  tab = continuing(nearly_lost)
  tab.press("space")
  tab.reload()
  expect tab.is_visible("Start") and not tab.is_visible("Continue")
}

test "a damaged game isn't offered, and spoils neither the record nor a new game" {
  set_time_limit(120s)
  tab = after_a_gentle_season()
  saved = tab.stored(:unsent, key) else ""
  for damaged in [saved.first_bytes(30), saved.replace("[14,", "[18,")] {
    tab.store(:unsent, key, damaged)
    tab.reload()
    expect tab.is_focused("Start") and not tab.is_visible("Continue")
  }

  tab.click("Gentle")
  expect tab.is_visible("Your best at this pace is 1 season.")
  tab.press_in("Start", "enter")
  tab.press("space")
  tab.reload()
  expect offered(tab) == ["Lake 1, gentle pace, 1 mat laid."]
}

test "when a mat can't be saved, play goes on, and no older save is offered" {
  tab = playing(frame_rate: 10)
  var round = Round(1, :lively)
  lay_at(tab, edit round, 14)
  tab.set_storage_full(true)
  lay_at(tab, edit round, 6)
  expect mats_laid(tab) == "2 of 5 mats laid this season"
  expect not tab.has_text(css("body"), "couldn't")
  tab.press("escape")
  expect tab.is_visible("This browser couldn't save your island, so a reload would lose it.")
  tab.reload()
  expect tab.is_visible("Start") and not tab.is_visible("Continue")
}

test "once the browser can save again, the whole game is kept" {
  tab = playing(frame_rate: 10)
  var round = Round(1, :lively)
  tab.set_storage_full(true)
  lay_at(tab, edit round, 14)
  tab.set_storage_full(false)
  lay_at(tab, edit round, 6)
  tab.press("escape")
  expect not tab.has_text(css("dialog"), "couldn't")
  tab.reload()
  expect offered(tab) == ["Lake 1, lively pace, 2 mats laid."]
}

// A tab's game pauses when another tab is used.
fn lay_one(tab: BrowserTab) {
  if tab.is_visible("Resume") { tab.press_in("Resume", "enter") }
  wait(1800ms)
  tab.press("space")
}

test "of two games in two tabs, the one that last had a mat is kept" {
  set_time_limit(120s)
  title = at_title(frame_rate: 2, address: "/")
  first = playing(frame_rate: 10)
  second = playing(frame_rate: 10, address: "/?lake=42")
  lay_one(first)
  expect offered(title) == ["Lake 1, lively pace, 1 mat laid."] and title.is_focused("Continue")
  lay_one(second)
  expect offered(title) == ["Lake 42, lively pace, 1 mat laid."]
  lay_one(first)
  give_up(second)
  expect offered(second) == ["Lake 1, lively pace, 2 mats laid."]
  give_up(first)
  expect offered(title).is_empty() and offered(second).is_empty()
}

test "giving up a game leaves another tab's, even one that's been played alike" {
  first = playing(frame_rate: 10)
  first.press("space")
  saved = first.stored(:unsent, key) else ""
  theirs = each(saved.replace(`"id":`, `"id":1`), saved.replace("[0]", "[0,9]"))
  first.store(:unsent, key, theirs, is_heard: each(true, false))
  give_up(first)
  expect first.stored(:unsent, key) == theirs and first.is_visible("Continue")
}

test "a game that's lost in one tab was the last to have a mat, so none is kept" {
  losing = continuing(nearly_lost)
  losing.press("escape")
  other = playing(address: "/?lake=42")
  other.press("space")
  other.reload()
  expect other.is_visible("Continue")
  losing.press_in("Resume", "enter")
  losing.press("space")
  expect not other.is_visible("Continue")
}

test "a title that has slept through later mats doesn't take them back" {
  tab = playing()
  tab.press("space")
  tab.reload()
  later = (tab.stored(:unsent, key) else "").replace("[0]", "[0,9]")
  is_given_up = each(false, true)
  tab.store(:unsent, key, if is_given_up { none } else { later }, is_heard: false)
  tab.click("Continue")
  if is_given_up {
    expect tab.is_focused("Start") and not tab.is_visible("Continue")
  } else {
    expect mats_laid(tab) == "2 of 5 mats laid this season"
  }
}

test "a game of over 200 mats goes on, and its ending pictures them all" {
  set_time_limit(120s)
  places = players.turns_of(1, game => players.best_place(game)).map(turn => turn.place())
  tab = continuing(places[..places.size - 1])
  expect figures(tab)[1] == "50"
  lose(tab)
  expect tab.is_visible("You laid 253 mats on lake 1.") and tab.count(css("figure g")) == 253
}
