import test_tabs { BrowserTab, css, open_tab, wait }
import ./rules/slide { Pace }
import ./visits { at_title, lose, lose_and_wait, play_first_season, playing }

with test_tabs

test "the ending says how the game was lost, and the friend's link has the score and the lake" {
  set_time_limit(120s)
  tab = playing()
  play_first_season(tab)

  // Mats laid at the lake's edges hold for two more seasons, and the fourth ends on its first turn.
  lose_and_wait(tab)
  expect tab.is_visible("The island slipped its stake.")
  expect tab.is_visible("You laid 16 mats on lake 1.")
  expect tab.texts(css(".summary h2")) == ["3 seasons afloat"]

  tab.click("Challenge a friend")
  message = tab.copied() else ""
  expect message.starts_with(
    "I kept my reed island afloat for 3 seasons at the lively pace. Can you? http"
  )
  expect message.ends_with("/?lake=1&pace=lively")
  expect tab.is_visible("Copied. The link deals the same mats.")
}

fn thread(tab: BrowserTab, turn: Int, kind: Str) -> List<Text?> {
  ["x", "width", "y"].map(name => tab.attribute(css("figure g:nth-child({turn}) .{kind}"), name))
}

test "the tapestry has a row for each turn, from the bottom up" {
  set_time_limit(120s)
  tab = playing()
  lose(tab)
  expect tab.is_visible("Too many families found no room.")
  expect tab.count(css("figure g")) == 8
  expect thread(tab, 1, "lost") == ["5", "15", "19"]
  expect thread(tab, 1, "ground") == ["0", "15", "19"]
  expect thread(tab, 1, "laid") == ["0", "8", "19"]
  expect thread(tab, 2, "ground") == ["10", "5", "18"]
}

test "the tapestry's key names each season, in the class that colors that season's rows" {
  set_time_limit(120s)
  tab = playing()
  play_first_season(tab)
  lose(tab)
  expect tab.texts(css("figure li")) == ["Harvest", "Dry season", "Winds", "Rains"]
  swatches =
    [1, 2, 3, 4].map(place => tab.attribute(css("figure li:nth-child({place}) i"), "class"))
  rows = [1, 6, 11, 16].map(turn => tab.attribute(css("figure g:nth-child({turn})"), "class"))
  expect swatches == rows and Set.of(rows).size == 4
}

test "a link deals its own lake's mats, and the friend's link names that lake" {
  set_time_limit(120s)
  tab = playing(address: "/?lake=42")
  lose_and_wait(tab)
  expect [1, 2, 3].map(turn => thread(tab, turn, "laid")[1]) == ["6", "8", "7"]
  tab.click("Challenge a friend")
  expect (tab.copied() else "").ends_with("/?lake=42&pace=lively")
}

fn chosen_pace(tab: BrowserTab) -> List<Text> { tab.texts(css(`.segmented [aria-pressed="true"]`)) }

test "a gentle score challenges a friend at the gentle pace" {
  set_time_limit(120s)
  tab = playing(pace: :gentle)
  lose_and_wait(tab)
  tab.click("Challenge a friend")
  expect (tab.copied() else "").ends_with("/?lake=1&pace=gentle")
  tab.visit("/?lake=1&pace=gentle")
  expect chosen_pace(tab) == ["Gentle"]
  expect tab.is_visible("You've been invited to lake 1, at the gentle pace.")
}

test "the title comes back with the pace that was last played at, whatever the address says" {
  set_time_limit(120s)
  tab = playing(pace: :gentle)
  tab.press("space")
  tab.visit("/?lake=1&pace=lively")
  expect chosen_pace(tab) == ["Lively"]
  tab.click("Continue")
  if each(false, true) {
    lose_and_wait(tab)
    tab.click("Change pace")
  } else {
    tab.press("escape")
    tab.press_in("Give up this island", "enter")
  }

  expect chosen_pace(tab) == ["Gentle"]
}

test "a link with no pace, or an unknown one, invites to the lake alone" {
  tab = open_tab(each("/?lake=1", "/?lake=1&pace=fast", "/?lake=1&pace="))
  expect chosen_pace(tab) == ["Lively"] and tab.is_visible("You've been invited to lake 1.")
}

test "the friend can change the pace, and Play again stays on the linked lake" {
  set_time_limit(120s)
  tab = at_title(address: "/?lake=42&pace=gentle")
  tab.click("Lively")
  tab.click("Start")
  lose_and_wait(tab)
  tab.click("Play again")
  lose_and_wait(tab)
  tab.click("Challenge a friend")
  expect (tab.copied() else "").ends_with("/?lake=42&pace=lively")
}

test "at any pace, a friend who follows the link and presses the same way gets the same game" {
  set_time_limit(120s)
  played_at = each(Pace.all)
  tab = playing(address: "/", pace: played_at)
  mine = game_with_a_late_first_mat(tab)
  tab.click("Challenge a friend")
  message = tab.copied() else ""
  tab.close()

  friend = playing(address: "/?{message.cut_text("/?").1 else ""}", browser: "friend")
  expect game_with_a_late_first_mat(friend) == mine
  expect message.contains(" at the {played_at.name} pace. ")
}

// Where that mat lands depends on the pace.
fn game_with_a_late_first_mat(tab: BrowserTab) -> (Text, List<Text?>) {
  wait(1s)
  (lake_of_lost_game(tab), thread(tab, 1, "laid"))
}

fn lake_of_lost_game(tab: BrowserTab) -> Text {
  lose_and_wait(tab)
  [line] = tab.texts(css(".summary p")).filter(it => it.starts_with("You laid")) else {
    panic("no summary")
  }

  line.cut_text(" on lake ").1 else panic("no lake")
}

test "without a link, each game is on another lake" {
  set_time_limit(120s)
  tab = playing(address: "/")
  first = lake_of_lost_game(tab)
  tab.click("Play again")
  expect lake_of_lost_game(tab) != first
}

test "Enter on the friend's link copies it, however soon it was reached" {
  set_time_limit(120s)
  tab = playing()
  lose(tab)
  tab.focus("Challenge a friend")
  wait(2s)
  tab.press("enter")
  expect tab.is_visible("Copied. The link deals the same mats.")
}

test "on the ending, the focus stays on whichever button it was moved to" {
  set_time_limit(120s)
  tab = playing()
  lose(tab)
  button = each(tab.texts(css(".ending button")) + ["Mute", "How to play"])
  tab.focus(button)
  wait(5s)
  expect tab.is_focused(button)
}
