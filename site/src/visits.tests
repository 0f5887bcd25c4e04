// Steps that the page tests share.
import test_tabs { BrowserTab, css, open_blank_tab, wait }
import ./rules/game { Lake }
import ./rules/players { replayed }
import ./rules/round { Round }
import ./rules/slide { Pace }

// People's browsers have their saves under these keys, so they aren't taken from the page's code.
pub const game_key = "fresh-reeds-game"
pub const records_key = "fresh-reeds-records"

// A small window and few frames keep the tests quick, since there's no GPU to paint with.
pub fn at_title(
  width: Int = 520,
  height: Int = 320,
  frame_rate: Int = 10,
  address: Str = "/?lake=1",
  browser: Str = "tab",
  has_touch: Bool = false,
) -> BrowserTab {
  tab = open_blank_tab(browser: browser)
  if has_touch { tab.add_touch_screen() }
  tab.resize(width, height)
  tab.visit(address)
  tab.set_frame_rate(frame_rate)
  tab
}

// Lake 1 deals mats that are 8, 6, 7, 6 and 7 columns wide. In the first year's calm seasons they
// slide at 7 columns a second, from the left on the first turn and then from each side in turn.
pub fn playing(
  width: Int = 520,
  height: Int = 320,
  frame_rate: Int = 30,
  address: Str = "/?lake=1",
  pace: Pace = :lively,
  browser: Str = "tab",
) -> BrowserTab {
  tab = at_title(width, height, frame_rate, address, browser)
  if pace != :lively { tab.click(pace.title) }
  tab.click("Start")
  tab
}

// Opens the page straight into a game at the lively pace, by way of what the browser keeps.
pub fn continuing(
  places: [Int],
  lake: Int = 1,
  width: Int = 520,
  height: Int = 320,
  has_touch: Bool = false,
) -> BrowserTab {
  tab = at_title(width, height, address: "/", has_touch: has_touch)
  listed = places.map(place => "{place}").join(",")
  saved = "\{\"id\":1,\"lake\":{lake},\"pace\":\"lively\",\"places\":[{listed}]}"
  tab.store(:unsent, game_key, saved)
  tab.click("Continue")
  tab
}

// Goes on from a kept game, by laying the last of these mats.
pub fn just_after(places: [Int], lake: Lake = 1) -> BrowserTab {
  earlier = places[..places.size - 1]
  tab = continuing(earlier, lake: lake)
  var round = replayed(earlier, lake: lake)
  lay_at(tab, edit round, places[earlier.size])
  tab
}

// The page hears this as another tab's save.
pub fn store_records(tab: BrowserTab, gentle: Int = 0, lively: Int = 0) {
  tab.store(:local, records_key, "\{\"gentle\":{gentle},\"lively\":{lively}}")
}

pub fn news(tab: BrowserTab) -> List<Text> { tab.texts(css(".news p")) }

pub fn advice(tab: BrowserTab) -> Text { tab.texts(css(".advice")).join("") }

pub fn figures(tab: BrowserTab) -> List<Text> { tab.texts(css(".figures dd")) }

pub fn mats_laid(tab: BrowserTab) -> Text? { tab.attribute(css("#season .pips"), "aria-label") }

// These land at columns 14, 6, 10, 10 and 6, and leave the island on columns 6 to 22.
pub fn play_first_season(tab: BrowserTab) {
  for delay in [2020ms, 2500ms, 2080ms, 1940ms, 1510ms] {
    wait(delay)
    tab.click(css("canvas"))
  }
}

// Lays each mat as soon as it appears, at the lake's edge, until the game is lost.
pub fn lose(tab: BrowserTab) {
  tab.set_frame_rate(10)
  while tab.count(css(".advice")) > 0 {
    tab.press("space")
    wait(600ms)
  }

  wait(2s)
}

// As `lose` does, and then waits until the ending's buttons are ready.
pub fn lose_and_wait(tab: BrowserTab) {
  lose(tab)
  wait(600ms)
}

// `round` is a copy of the page's game, which says when to press. The page has to be at 10 frames
// a second.
pub fn lay_at(tab: BrowserTab, edit round: Round, place: Int) {
  wait_until(edit round, it => it.is_sliding() and it.aim().left == place)
  tab.press("space")
  _ = round.press()
}

pub fn lay_all(tab: BrowserTab, edit round: Round, places: [Int]) {
  for place in places { lay_at(tab, edit round, place) }
}

// Lays the first mats of a game that has just been started on lake 1.
pub fn begin_with(tab: BrowserTab, places: [Int], pace: Pace = :lively) {
  var round = Round(1, pace)
  lay_all(tab, edit round, places)
}

pub fn wait_until(edit round: Round, is_ready: fn(Round) -> Bool) {
  var frames = 0
  while not is_ready(round) {
    round.advance(0.1)
    frames += 1
  }

  wait(100ms * frames)
}
