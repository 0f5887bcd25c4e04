// Families waiting in their boats, as the page shows them. Every game here is on lake 1.
import test_tabs { BrowserTab, TestColor, css, open_tab, wait }
import ./picture/households { Board }
import ./picture/layout { Layout }
import ./rules/players { full_village, replayed, wide_island }
import ./visits {
  advice, begin_with, figures, game_key, just_after, lay_at, news, playing, store_records,
}

with test_tabs

fn has_houses(tab: BrowserTab, count: Int) -> Bool {
  tab.name_of(css("canvas")).contains("with {count} house")
}

// The numbers that are painted on the boats, from left to right, once these mats have settled.
fn numbers(tab: BrowserTab, places: [Int], width: Int = 390, height: Int = 800) -> List<Int> {
  wait(1800ms)
  tab.resize(width, height)
  wait(100ms)
  layout = Layout(F64(width), F64(height))
  round = replayed(places)
  households.poses(round).filter(pose => pose.boat == 1.0).map(pose => {
    floor = households.footing(layout, round, [], pose).floor
    number_on(tab, households.board(layout, pose, floor))
  })
}

// A last mat has a red board. A little below its middle, a 3 has its ink further right than a 2
// has.
fn number_on(tab: BrowserTab, board: Board) -> Int {
  Board { x, y, side, .. } = board
  row = List.filled_by(
    11,
    step => tab.color_at(css("canvas"), x + side * 0.07 * F64(step - 5), y + side * 0.09),
  )
  is_red = row[0].r > 170 and row[0].g < 110
  ink = List.filled_by(11, step => Int(step)).filter(step => (row[step].g > 150) == is_red)
  expect 1 <= ink.size <= 5
  if is_red { 1 } else if ink[0] <= 5 { 2 } else { 3 }
}

test "two families take to the boats, and time alone doesn't use up their wait" {
  set_time_limit(300s)
  tab = playing(frame_rate: 10)
  begin_with(tab, [15, 15])
  expect news(tab) == ["A section drifts away.", "No room: 2 families take to the boats."]
  expect figures(tab)[2..4] == ["5 need 12", "0 of 3"]
  expect advice(tab) == "Widen by 4 columns within 3 mats to house 2 families."
  expect tab.name_of(css("canvas")).ends_with("with 1 house. 2 families wait in boats.")
  expect numbers(tab, [15, 15]) == [3, 3]

  tab.set_frame_rate(1)
  tab.press("escape")
  wait(1m)
  tab.press("escape")
  wait(1m)
  expect numbers(tab, [15, 15]) == [3, 3]
}

test "a family that comes ashore on its last mat isn't lost, and a newcomer moves in after it" {
  set_time_limit(120s)
  first = just_after([15, 15, 10])
  expect news(first) == ["1 family comes ashore!"] and first.count(css(".news .tone-good")) == 1
  expect numbers(first, [15, 15, 10]) == [2]
  first.close()

  tab = just_after([15, 15, 10, 3, 4])
  expect news(tab) == [
    "1 family comes ashore!",
    "A new family moves in!",
    "The dry season: short reeds, but slow rot.",
  ]
  expect figures(tab)[2..4] == ["13 need 12", "0 of 3"]
  expect has_houses(tab, 4) and not tab.name_of(css("canvas")).contains("boat")
}

test "the boats end up the same, with or without a reload straight after each mat" {
  set_time_limit(120s)
  reloads = each(false, true)
  places = [0, 19, 18, 17, 10]
  tab = playing(frame_rate: 10)
  if reloads {
    for laid, place in places {
      var round = replayed(places[..laid])
      lay_at(tab, edit round, place)
      tab.reload()
      tab.click("Continue")
    }
  } else {
    begin_with(tab, places)
  }

  expect (tab.stored(:unsent, game_key) else "").contains("[0,19,18,17,10]")
  expect figures(tab)[2..4] == ["7 need 9", "1 of 3"]
  expect has_houses(tab, 2) and numbers(tab, places) == [3]
}

test "one family rows away as another takes to the boats" {
  set_time_limit(120s)
  places = [7, 18, 8, 8, 18, 15, 18, 15]
  tab = just_after(places)
  expect has_houses(tab, 2) and numbers(tab, places) == [3]
}

test "the game goes on with two families lost, and ends as a third rows away" {
  set_time_limit(120s)
  first = just_after([0, 0, 0, 0, 0])
  expect news(first).has("2 families row away for good.")
  expect news(first).has("No room: the new family waits in its boat.")
  expect figures(first)[3] == "2 of 3" and advice(first).contains("within 3 mats")
  first.close()

  tab = just_after([0, 0, 0, 0, 0, 0, 0, 0])
  expect news(tab).last() == "1 family rows away for good."
  wait(2s)
  expect tab.is_visible("Too many families found no room.")
  expect tab.is_visible("1 season afloat") and tab.is_visible("You laid 8 mats on lake 1.")
  tab.reload()
  expect tab.is_visible("Start") and not tab.is_visible("Continue")
}

test "the stake's warning comes before a boat's advice, and the boat is lost with the island" {
  set_time_limit(120s)
  places: List<Int> = [4, 3, 18, 16, 4, 17, 6, 21, 5, 15]
  first = just_after(places)
  expect has_houses(first, 3) and numbers(first, places) == [2]
  expect advice(first).starts_with("The last mat on the stake is rotting.")
  first.close()

  tab = just_after(places + [7])
  expect news(tab).last() == "No room: 4 families had to leave."
  wait(2s)
  expect tab.is_visible("The island slipped its stake.") and tab.is_visible("2 seasons afloat")
}

test "seven boats can be read in a wide window and on a phone, and a last mat is red" {
  set_time_limit(120s)
  (width, height) = each((1280, 720), (390, 800))
  first = just_after(full_village + [18, 15])
  expect has_houses(first, 1) and figures(first)[2] == "5 need 24"
  expect numbers(first, full_village + [18, 15], width: width, height: height)
    == [2, 2, 2, 3, 3, 3, 3]
  first.close()

  tab = just_after(full_village + [18, 15, 9])
  expect news(tab) == ["1 family comes ashore!", "The rains are here. Two mats may rot at once."]
  expect numbers(tab, full_village + [18, 15, 9], width: width, height: height)
    == [1, 1, 2, 2, 2, 2]
}

test "the advice offers to house one of two families, before and after a reload, and one lands" {
  set_time_limit(120s)
  places: List<Int> = [16, 8, 15, 18, 18, 18, 1, 18, 17]
  first = just_after(places)
  expect advice(first) == "Widen by 6 columns within 2 mats to house 2 families."
  expect numbers(first, places) == [2, 2]
  first.close()

  tab = just_after(places + [2])
  expect advice(tab) == "Widen by 3 columns with this mat to house 1 of 2 families."
  expect figures(tab)[2] == "6 need 15" and numbers(tab, places + [2]) == [1, 1]
  tab.reload()
  tab.click("Continue")
  expect advice(tab) == "Widen by 3 columns with this mat to house 1 of 2 families."
  expect figures(tab)[2] == "6 need 15"
  var round = replayed(places + [2])
  lay_at(tab, edit round, 4)
  expect news(tab) == ["1 family comes ashore!", "1 family rows away for good."]
}

test "the advice counts only the boats that show 1" {
  set_time_limit(120s)
  (places, shown, advised) = each(
    (
      [2, 14, 3, 16, 0, 19, 0, 10, 15, 4, 3].list(),
      [1, 1, 1],
      "5 columns with this mat to house 2 of 3",
    ),
    (
      [8, 15, 8, 7, 0, 18, 1, 7, 17, 1, 1, 13, 17, 5, 11, 3].list(),
      [1, 1, 2],
      "3 columns with this mat to house 1 of 2",
    ),
  )
  tab = just_after(places)
  expect advice(tab) == "Widen by {advised} families."
  expect numbers(tab, places).sorted() == shown
}

test "a family that it's too late for still waits through its last mat" {
  set_time_limit(120s)
  first = just_after(wide_island)
  expect advice(first) == "It's too late to make room for 1 family."
  expect figures(first)[2..4] == ["21 need 24", "0 of 3"] and numbers(first, wide_island) == [1]
  first.close()

  tab = just_after(wide_island + [0])
  expect news(tab).has("1 family rows away for good.")
  expect figures(tab)[2..4] == ["23 need 21", "1 of 3"]
}

test "a game and a record that were kept before families could wait are still there" {
  tab = open_tab("/")
  store_records(tab, lively: 4)
  tab.store(
    :unsent,
    game_key,
    `{"id":7,"lake":1,"pace":"lively","places":[0,0,14],"record_set":null}`,
  )
  tab.reload()
  expect tab.is_visible("Lake 1, lively pace, 3 mats laid.")
  expect tab.is_visible("Your best at this pace is 4 seasons.")
  tab.click("Continue")
  expect figures(tab)[2..4] == ["11 need 12", "0 of 3"]
  expect has_houses(tab, 3) and not tab.name_of(css("canvas")).contains("boat")
}
