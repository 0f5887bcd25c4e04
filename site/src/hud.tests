import test_tabs { BoundingBox, BrowserTab, css, open_tab, wait }
import ./picture/layout { Layout }
import ./rules/players
import ./rules/round { Round }
import ./visits {
  advice, continuing, game_key, just_after, lay_all, play_first_season, playing, store_records,
}

with test_tabs

// What the player aims by, from the top of the sliding mat down to the words under the ruler.
fn field(width: Int, height: Int) -> BoundingBox {
  layout = Layout(F64(width), F64(height))
  (x, y) = (layout.x(0.0), layout.y(layout.rail() - 0.5))
  BoundingBox { x, y, width: layout.x(25.0) - x, height: layout.ruler() + 22.0 - y }
}

test "on a small phone, the news of a new season doesn't hide the sliding mat" {
  set_time_limit(120s)
  tab = playing()
  play_first_season(tab)
  tab.resize(375, 553)
  expect tab.bounding_boxes(css(".news p")).map(box => box.overlaps(field(375, 553)))
    == [false, false, false]
}

// Phones both ways up, without their browsers' bars, and then larger windows.
const windows = [
  (320, 454), (360, 560), (375, 553), (390, 664), (390, 800), (568, 280), (640, 280), (667, 331),
  (844, 340), (500, 700), (560, 521), (700, 421), (800, 600), (900, 552), (768, 1024), (1280, 600),
  (1920, 950),
]

// What these selectors match has to be in the window, and clear of what the others match.
fn expect_clear(tab: BrowserTab, selectors: [Str], has_field: Bool = true) {
  for (width, height) in windows {
    tab.resize(width, height)
    var boxes = selectors.flat_map(name => tab.bounding_boxes(css(name)).map(box => (name, box)))
    if has_field { boxes.push(("the field", field(width, height))) }
    for (name, box) in boxes {
      is_inside = box.x >= 0.0
        and box.y >= 0.0
        and box.x + box.width <= F64(width)
        and box.y + box.height <= F64(height)
      met = boxes.filter(it => it.0 != name and it.1.overlaps(box)).map(it => it.0)
      expect (width, height, name, is_inside, met) == (width, height, name, true, [])
    }
  }

  tab.resize(520, 320)
}

// On lake 3 the last of these brings as many lines of news as a turn can, each of the longest kind.
const eventful_game = [7, 15, 1, 12, 1, 12, 12, 4, 5, 4, 12, 5, 4, 3, 2]

test "in any window, no words or buttons lie over the game or each other" {
  set_time_limit(300s)
  tab = playing(frame_rate: 10, address: "/?lake=3")

  // The first advice is the longest, and the second season has the longest name.
  expect_clear(tab, [".figures", ".tools", ".advice"])
  var round = Round(3, :lively)
  lay_all(tab, edit round, eventful_game[..5])
  expect_clear(tab, [".figures", ".tools", ".advice", ".news p"])

  lay_all(tab, edit round, eventful_game[5..])
  wait(300ms)
  expect tab.count(css(".news p")) == 5
  expect tab.has_text(css(".news"), "That mat floats off, and the edge rots away")
  expect_clear(tab, [".figures", ".tools", ".advice", ".news p"])
}

test "in any window, three or four long lines of news stay above the sliding mat" {
  set_time_limit(120s)
  (lake, places, lines) = each(
    (1, [7, 18, 8, 8, 18, 15, 18, 15].list(), 3),
    (1, [6, 9, 9, 9, 17].list(), 3),
    (16, [12, 0, 14, 9, 2, 13, 2, 17, 18, 17, 12, 0, 16, 12, 1].list(), 4),
  )
  tab = just_after(places, lake: lake)
  wait(300ms)
  expect tab.count(css(".news p")) == lines
  expect_clear(tab, [".figures", ".tools", ".advice", ".news p"])
}

test "in any window, the advice to cover and to widen stays under the ruler" {
  set_time_limit(120s)
  tab = continuing(
    each(
      players.full_village + [18],
      [1, 14, 12, 16, 15, 0, 17, 12, 2, 3],
      [15, 2, 10, 15, 9, 15, 2, 5, 5, 5, 20, 9, 8, 16, 9, 15, 17, 7],
    )
  )
  expect advice(tab).contains("Cover the 2 red seams, and widen")
  expect_clear(tab, [".advice"])
}

// A search of 60,000 games found none longer than these.
test "in any window, the longest advice for seams that can't all be covered stays under the ruler" {
  set_time_limit(120s)
  (lake, places, advised) = each(
    (
      2,
      [
        10, 4, 2, 15, 0, 13, 6, 13, 9, 8, 0, 3, 14, 13, 2, 11, 7, 18, 12, 12, 3, 19, 0, 3, 8, 5, 15,
        6, 15, 17, 15, 14, 20, 17, 6,
      ].list(),
      "Choose which red seam to cover, and widen by 12 columns within 3 mats to house 4 families.",
    ),
    (
      3,
      [
        4, 7, 3, 13, 0, 18, 0, 3, 0, 14, 8, 12, 4, 19, 7, 12, 16, 4, 3, 18, 18, 5, 11, 4, 12, 2, 6,
        20, 8, 2, 5, 7, 1, 19,
      ].list(),
      "Choose which red seam to cover, and widen by 3 columns for the family due after this mat.",
    ),
    (
      1,
      [
        8, 5, 5, 8, 7, 19, 0, 20, 15, 19, 19, 12, 7, 7, 18, 5, 13, 19, 10, 0, 3, 14, 11, 1, 3, 14,
        0,
      ].list(),
      "Choose which red seam to cover. It's too late to make room for 2 families.",
    ),
    (
      3,
      [
        9, 16, 16, 18, 6, 5, 0, 7, 0, 10, 12, 12, 16, 3, 5, 9, 12, 18, 0, 0, 6, 0, 4, 16, 12, 5, 6,
      ].list(),
      "Widen by 3 columns with this mat to house 1 of 2 families. You'll have to miss a red seam.",
    ),
    (
      1,
      [9, 3, 0, 18, 1, 8, 16, 3, 0, 11, 5, 15, 20, 2, 14, 5, 3, 12].list(),
      "You can't cover every red seam, so save the most ground that you can.",
    ),
  )
  tab = continuing(places, lake: lake)
  expect advice(tab) == advised
  expect_clear(tab, [".advice"])
}

// "at risk" is 30 to 48 pixels wide, depending on the font. This looks along the middle of its
// small letters, for one such word about `middle`, with no other ink near it.
fn expect_one_warning(tab: BrowserTab, layout: Layout, middle: F64) {
  ink = List.filled_by(73, step => F64(step - 36)).filter(offset => {
    x = middle + offset
    0.0 <= x < layout.width and tab.color_at(css("canvas"), x, layout.ruler() + 16.0).r > 160
  })

  (first, last) = (ink.first() else 0.0, ink.last() else 0.0)
  is_one_word = -24.0 <= first < -12.0 and 12.0 < last <= 24.0 and (first + last).abs() <= 5.0
  expect (layout.width, layout.height, is_one_word) == (layout.width, layout.height, true)
}

// On lake 1 these leave 4 columns, with the stake about to be bare.
const all_at_risk = [0, 14, 0, 15, 0, 4, 0, 0, 19, 19]

test "on an upright phone, an island that's all at risk is told so once" {
  (width, height) = each((390, 664), (320, 454))
  tab = continuing(all_at_risk, width: width, height: height)
  wait(200ms)
  expect tab.name_of(css("canvas")).starts_with("An island on columns 11 to 14,")
  expect advice(tab) == "The last mat on the stake is rotting. Cover the stake, or lose everything!"
  layout = Layout(F64(width), F64(height))
  expect_one_warning(tab, layout, layout.x(12.0))
}

// These have two stretches at risk as near as they can be, and then one at each end of the lake.
test "in any window, each stretch of ground at risk has its words, whole and clear of the rest" {
  set_time_limit(120s)
  (places, middles) = each(
    (all_at_risk.list(), [12.0].list()),
    ([17, 5, 10, 11, 0, 4, 1, 12, 0, 0, 20, 4, 0, 19].list(), [11.5, 16.5].list()),
    ([0, 8, 9, 2, 16, 19, 19, 5, 1, 11, 13].list(), [0.5].list()),
    ([14, 19, 12, 0, 2, 8, 2, 13, 3, 14, 19, 12].list(), [24.5].list()),
  )
  tab = continuing(places)
  expect_clear(tab, [".advice"])
  for (width, height) in windows {
    tab.resize(width, height)
    wait(200ms)
    layout = Layout(F64(width), F64(height))
    for middle in middles {
      expect_one_warning(tab, layout, layout.x(middle).clamp(24.0, layout.width - 24.0))
    }
  }
}

test "in any window, the whole title shows, with a record, an invitation and a kept game" {
  set_time_limit(120s)
  tab = open_tab("/?lake=9999&pace=lively")
  store_records(tab, lively: 12)
  expect tab.count(css(".choices p")) == 2
  expect_clear(tab, ["h1", "hgroup p", ".choices > *", ".tools"], has_field: false)

  tab.store(:unsent, game_key, `{"id":1,"lake":9999,"pace":"gentle","places":[10,8]}`)
  expect_clear(
    tab,
    ["h1", "hgroup p", ".kept button", ".kept p", ".choices > :not(.kept)", ".tools"],
    has_field: false,
  )
}
