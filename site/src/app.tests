import test_tabs { css, open_tab, role, wait }
import ./rules/round { Round }
import ./visits {
  at_title, figures, lay_all, lose, lose_and_wait, mats_laid, news, play_first_season, playing,
}

with test_tabs

test "Space starts the game without laying a mat" {
  tab = open_tab("/")
  tab.press("space")
  expect not tab.is_visible("Start") and mats_laid(tab) == "0 of 5 mats laid this season"
  tab.press("space")
  expect mats_laid(tab) == "1 of 5 mats laid this season"
}

test "the figures follow a loss" {
  tab = playing()
  expect figures(tab) == ["Harvest", "0", "15 need 12", "0 of 3", ""]
  wait(1s)
  tab.press("space")
  expect figures(tab) == ["Harvest", "0", "10 need 12", "0 of 3", ""]
  expect news(tab) == ["A section drifts away."]
  expect tab.is_visible("A family arrives in 4 mats. Widen the island by 2 columns.")
  expect tab.name_of(css("canvas")) == "An island on columns 6 to 15, with 3 houses."
}

test "news stays for four seconds of play, however long the game is paused" {
  tab = playing()
  tab.set_frame_rate(10)
  expect tab.name_of(css("canvas")).ends_with("About to open after column 15.")
  tab.press("space")
  wait(3s)
  tab.click("Pause")
  wait(2s)
  tab.click("Resume")
  expect tab.count(css(".news p")) == 1
  wait(1200ms)
  expect tab.count(css(".news p")) == 0
}

test "a well played season brings a family and the dry season" {
  set_time_limit(120s)
  tab = playing()
  play_first_season(tab)
  expect figures(tab) == ["Dry season", "1", "16 need 12", "0 of 3", ""]
  expect tab.attribute(css("#mends .pips"), "aria-label") == "2 of 3 mends"
  expect news(tab) == [
    "The edge rots away: 1 column lost.",
    "A new family moves in!",
    "The dry season: short reeds, but slow rot.",
  ]
  expect tab.texts(css(".news .tone-bad")) == ["The edge rots away: 1 column lost."]
}

test "a double click, a held key and a right click lay one mat between them" {
  tab = playing()
  tab.right_click(css("canvas"))
  expect mats_laid(tab) == "0 of 5 mats laid this season"
  tab.double_click(css("canvas"))
  tab.key_down("space")
  wait(2s)
  tab.key_repeat("space")
  expect mats_laid(tab) == "1 of 5 mats laid this season"
}

test "a pause holds the mat where it is, and resuming doesn't lay it" {
  tab = playing()
  wait(1500ms)
  tab.press("escape")
  wait(1500ms)
  expect tab.is_visible(role(:dialog, "Paused"))
  tab.press("space")
  expect mats_laid(tab) == "0 of 5 mats laid this season"
  tab.press("space")
  expect news(tab) == ["Mended!"]
}

test "after the Pause button, Space lays the mat and doesn't press the button again" {
  tab = playing()
  tab.click("Pause")
  tab.press("escape")
  tab.press("space")
  expect not tab.is_visible("Resume") and mats_laid(tab) == "1 of 5 mats laid this season"
}

test "going to another tab pauses the game" {
  tab = playing()
  tab.hide()
  tab.show()
  tab.click("Give up this island")
  expect tab.is_visible("Start") and tab.count(css(".figures")) == 0
}

test "the gentle pace slides more slowly" {
  tab = open_tab("/?lake=1")
  tab.click("Gentle")
  tab.click("Start")
  wait(1500ms)
  tab.press("space")
  expect news(tab) == ["A section drifts away."]
}

test "a lost game is summed up, and the next starts afresh" {
  set_time_limit(120s)
  tab = playing()

  // The second mat leaves room for one house of three, and the eighth ends the newcomer's wait.
  lose_and_wait(tab)
  expect tab.texts(css(".summary h2")) == ["1 season afloat"]
  expect tab.is_visible("You laid 8 mats on lake 1.")
  tab.click("Play again")
  expect figures(tab) == ["Harvest", "0", "15 need 12", "0 of 3", ""]
  expect tab.count(css(".news p")) == 0
}

test "a lake that doesn't exist is ignored" {
  lake = each("0", "10000", "reeds")
  tab = open_tab("/?lake={lake}")
  expect not tab.has_text(css(".title"), "invited")
  tab.visit("/?lake=9999")
  expect tab.has_text(css(".title"), "invited to lake 9999")
}

test "muting is remembered, and Space still lays the mat after the button is clicked" {
  tab = playing()
  tab.click("Mute")
  tab.press("space")
  expect mats_laid(tab) == "1 of 5 mats laid this season"
  tab.reload()
  expect tab.attribute("Mute", "aria-pressed") == "true"
  tab.click("Start")
  tab.press("m")
  expect tab.attribute("Mute", "aria-pressed") == "false"
}

test "the game waits while the help is open, and goes on from the same place" {
  tab = playing()
  wait(1500ms)
  tab.click("How to play")
  wait(1500ms)
  expect tab.is_visible(role(:dialog, "How to play")) and not tab.is_visible("Resume")
  tab.click("Got it")
  tab.press("space")
  expect news(tab) == ["Mended!"]
}

test "the help explains the boats" {
  tab = open_tab("/")
  tab.click("How to play")
  expect tab.has_text(css(".help"), "A family with no room waits in its boat for 3 mats")
  expect tab.has_text(css(".help"), "The game ends when 3 families are lost.")
}

test "closing the help on the title screen doesn't start a game" {
  tab = open_tab("/")
  tab.click("How to play")
  tab.press("escape")
  expect tab.is_visible("Start") and not tab.is_visible("Got it")
}

test "a late Space doesn't skip the summary, but a considered one plays again" {
  set_time_limit(120s)
  tab = playing()
  lose(tab)
  tab.press("space")
  expect tab.is_visible("Play again")
  wait(1s)
  tab.press("space")
  expect mats_laid(tab) == "0 of 5 mats laid this season"
}

test "on a phone the figures fit beside the buttons, and a tap lays one mat" {
  tab = at_title(width: 360, height: 640, address: "/", has_touch: true)
  tab.tap("Start")
  expect not tab.overflows_horizontally(css(".top"))
  expect not tab.bounding_box(css(".figures")).overlaps(tab.bounding_box(css(".tools")))
  expect mats_laid(tab) == "0 of 5 mats laid this season"
  tab.tap(css("canvas"))
  expect mats_laid(tab) == "1 of 5 mats laid this season"
}

test "random clicks and keys break nothing" {
  set_time_limit(120s)
  playing(frame_rate: 5).run_random_steps(60)
}

test "the figures count the families that are lost" {
  set_time_limit(120s)
  tab = playing(frame_rate: 10)

  // Missing the first two red seams leaves columns 10 to 18, with room for two houses of three.
  var round = Round(1, :lively)
  lay_all(tab, edit round, [15, 12])
  expect figures(tab) == ["Harvest", "0", "8 need 12", "0 of 3", ""]
  expect news(tab) == ["A section drifts away.", "No room: 1 family takes to the boats."]
  lay_all(tab, edit round, [10, 10, 10])
  expect figures(tab)[3] == "1 of 3"
}
