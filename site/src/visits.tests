// Steps that the page tests share.
import test_tabs { BrowserTab, css, open_tab, wait }
import ./rules/game { Lake }
import ./rules/round { Round }
import ./rules/slide { Pace }

// Lake 1 deals mats that are 8, 6, 7, 6 and 7 columns wide. In the first year's calm seasons they
// slide at 7 columns a second, from the left on the first turn and then from each side in turn.
// A small window and few frames keep the tests quick, since there's no GPU to paint with.
pub fn playing(
  width: Int = 520,
  height: Int = 320,
  frame_rate: Int = 30,
  address: Str = "/?lake=1",
  pace: Pace = :lively,
  browser: Str = "tab",
) -> BrowserTab {
  tab = open_tab(address, browser: browser)
  tab.resize(width, height)
  tab.set_frame_rate(frame_rate)
  if pace != :lively { tab.click(pace.title) }
  tab.click("Start")
  tab
}

// Puts the page straight into a game at the lively pace, by way of what the browser keeps.
pub fn continue_as(tab: BrowserTab, places: [Int], lake: Int = 1) {
  listed = places.map(place => "{place}").join(",")
  saved = "\{\"id\":1,\"lake\":{lake},\"pace\":\"lively\",\"places\":[{listed}]}"
  tab.store(:unsent, "fresh-reeds-game", saved)
  tab.click("Continue")
}

// Goes on from a kept game, by laying the last of these mats.
pub fn just_after(places: [Int], lake: Lake = 1) -> BrowserTab {
  tab = open_tab("/")
  tab.resize(520, 320)
  tab.set_frame_rate(10)
  earlier = places[..places.size - 1]
  continue_as(tab, earlier, lake: lake)
  round = Round.replay(lake, :lively, earlier) else panic("not a real game")
  lay_all(tab, round, places[earlier.size..])
  tab
}

pub fn figures(tab: BrowserTab) -> List<Text> { tab.texts(css(".figures dd")) }

pub fn mats_laid(tab: BrowserTab) -> Text? { tab.attribute(css("#season .pips"), "aria-label") }

// These land at columns 14, 6, 10, 10 and 6, and leave the island on columns 6 to 22.
pub fn play_first_season(tab: BrowserTab) {
  for delay in [2020ms, 2500ms, 2080ms, 1940ms, 1510ms] {
    wait(delay)
    tab.click(css("canvas"))
  }
}

// Lays each mat as soon as it appears, at the lake's edge, until the game is lost.
pub fn lose(tab: BrowserTab) {
  tab.set_frame_rate(10)
  while tab.count(css(".advice")) > 0 {
    tab.press("space")
    wait(600ms)
  }

  wait(2s)
}

// As `lose` does, and then waits until the ending's buttons are ready.
pub fn lose_and_wait(tab: BrowserTab) {
  lose(tab)
  wait(600ms)
}

// `round` is a copy of the page's game, which says when to press. The page has to be at 10 frames
// a second.
pub fn lay_at(tab: BrowserTab, edit round: Round, place: Int) {
  wait_until(edit round, it => it.is_sliding() and it.aim().left == place)
  tab.press("space")
  _ = round.press()
}

pub fn lay_all(tab: BrowserTab, take round: Round, places: [Int]) {
  var played = round
  for place in places { lay_at(tab, edit played, place) }
}

pub fn wait_until(edit round: Round, is_ready: fn(Round) -> Bool) {
  var frames = 0
  while not is_ready(round) {
    round.advance(0.1)
    frames += 1
  }

  wait(100ms * frames)
}
