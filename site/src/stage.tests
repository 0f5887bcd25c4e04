// These read the canvas back. In a window of this size a column is 40 pixels wide, the first one
// starts at 20, a layer is about 21 high, and the waterline is at 342.
import test_tabs { BrowserTab, TestColor, css, wait }
import ./picture/layout { Layout }
import ./rules/mat { Mat }
import ./rules/round { Round }
import ./rules/warnings
import ./visits { continuing, lay_at, playing, wait_until }

with test_tabs

fn playing_large() -> BrowserTab { playing(width: 1040, height: 560) }

fn color(tab: BrowserTab, edge: F64, y: F64) -> TestColor {
  tab.color_at(css("canvas"), 20.0 + 40.0 * edge, y)
}

fn is_fresh_reed(color: TestColor) -> Bool { color.g > color.r + 30 and color.g > color.b + 50 }

fn is_red(color: TestColor) -> Bool { color.r > 190 and color.g < 130 and color.b < 130 }

// The signs hang in a row under the sliding mat. This looks just beside a sign's white mark.
fn signs(tab: BrowserTab) -> List<(Int, Text)> {
  var found = List<(Int, Text)>()
  for seam in 1..25 {
    match color(tab, F64(seam) - 0.075, 179.0) {
      TestColor { r: 240, g: 64, b: 42, .. } => found.push((seam, "parting"))
      TestColor { r: 18, g: 161, b: 80, .. } => found.push((seam, "covered"))
      TestColor { r: 255, g: 197, b: 61, .. } => found.push((seam, "fraying"))
      TestColor { r: 139, g: 224, b: 138, .. } => found.push((seam, "fraying, covered"))
      else => continue
    }
  }

  found
}

// One letter for each column of the ruler: s for safe, R for at risk, and a dot for water.
fn ruler(tab: BrowserTab) -> Text {
  List
    .filled_by(25, column => {
      bar = color(tab, F64(column) + 0.4, 453.0)
      if is_red(bar) { "R" } else if bar.r == 223 and bar.g == 243 { "s" } else { "." }
    })
    .join("")
}

test "a press lays a green mat on the island" {
  tab = playing_large()
  wait(150ms)
  expect not is_fresh_reed(color(tab, 3.25, 337.0))
  tab.press("space")
  wait(700ms)
  expect is_fresh_reed(color(tab, 3.25, 337.0))
}

test "a weak seam has a sign, which turns green while the mat would cover it" {
  tab = playing_large()
  wait(150ms)
  expect signs(tab) == [(10, "fraying"), (15, "parting")]
  wait(1600ms)
  expect signs(tab) == [(10, "fraying"), (15, "covered")]

  // Now the mat's end is on the seam, and doesn't cross it.
  wait(410ms)
  expect signs(tab) == [(10, "fraying"), (15, "parting")]
}

test "the ruler shows the ground at risk, and that's the ground that goes" {
  tab = playing_large()
  wait(600ms)
  expect ruler(tab) == ".....ssssssssssRRRRR....."
  tab.press("space")
  wait(1900ms)
  expect ruler(tab) == "....sssssssssss.........."
}

// Whether the stripes of a marked mat show anywhere under water in this column.
fn is_striped(tab: BrowserTab, column: Int) -> Bool {
  for y in 350..410 by 6 {
    for along in [0.3, 0.45, 0.6] {
      if is_red(color(tab, F64(column) + along, F64(y))) { return true }
    }
  }

  false
}

test "the mat that's about to rot is striped for the whole turn, and then the next one is" {
  tab = playing_large()
  wait(150ms)
  expect [8, 16].map(column => is_striped(tab, column)) == [false, true]
  wait(1500ms)
  expect [8, 16].map(column => is_striped(tab, column)) == [false, true]
  tab.press("space")
  wait(800ms)
  expect [8, 16].map(column => is_striped(tab, column)) == [true, false]
}

fn waves(tab: BrowserTab) -> List<TestColor> {
  List.filled_by(12, step => color(tab, 22.0 + F64(step) / 4.0, 342.0))
}

test "with reduced motion the scenery stands still, and the mat still slides" {
  tab = playing_large()
  tab.set_reduced_motion(true)
  wait(200ms)
  still = waves(tab)
  expect not is_fresh_reed(color(tab, 12.25, 155.0))
  wait(1s)
  expect waves(tab) == still
  expect is_fresh_reed(color(tab, 12.25, 155.0))
  tab.set_reduced_motion(false)
  wait(100ms)
  expect waves(tab) != still
}

fn sky(tab: BrowserTab) -> List<Int> {
  List.filled_by(25, column => color(tab, F64(column) + 0.3, 200.0).r)
}

test "the beam lights just the columns that the mat would land on" {
  tab = playing_large()
  tab.set_reduced_motion(true)
  wait(300ms)
  early = sky(tab)
  wait(1450ms)
  late = sky(tab)
  lit = List.filled_by(25, column => {
    if early[column] > late[column] {
      "e"
    } else if late[column] > early[column] {
      "l"
    } else {
      "."
    }
  })

  expect lit.join("") == "..eeeeeeee..llllllll....."
}

// Whether the third family's turquoise curtain hangs in a house that starts at this column.
fn has_third_house(tab: BrowserTab, left: Int) -> Bool {
  for y in 260..320 by 4 {
    if color(tab, F64(left) + 1.1, F64(y)) is TestColor { r: 25, g: 181, b: 165, .. } {
      return true
    }
  }

  false
}

test "a house is drawn on its columns, and moves in when they drift away" {
  tab = playing_large()
  wait(1s)
  expect has_third_house(tab, 16) and not has_third_house(tab, 12)
  tab.press("space")
  wait(1800ms)
  expect has_third_house(tab, 12) and not has_third_house(tab, 16)
}

test "the stake is drawn in the middle column" {
  tab = playing_large()
  wait(150ms)
  posts = List.filled_by(25, column => color(tab, F64(column) + 0.5, 430.0))
  expect List.filled_by(25, column => column).filter(column => posts[column].r > posts[column].b)
    == [12]
}

// The signs that the rules call for.
fn signs_due(round: Round) -> List<(Int, Text)> {
  ground = round.game.island.ground
  aim = round.aim()
  var due = List<(Int, Text)>()
  for seam in ground.left + 1..ground.right {
    is_covered = aim.left < seam < aim.right
    match round.game.hold_of(seam) {
      :parting => due.push((seam, if is_covered { "covered" } else { "parting" }))
      :fraying => due.push((seam, if is_covered { "fraying, covered" } else { "fraying" }))
      :sound => continue
    }
  }

  due
}

fn ruler_due(round: Round) -> Text {
  island = round.game.island
  safe = warnings.safe_ground(island)
  bars = List.filled_by(25, column => {
    if safe.covers(column) { "s" } else if island.ground.covers(column) { "R" } else { "." }
  })

  bars.join("")
}

// Whether one mat of a stack at rest has stripes in this column.
fn has_stripes(tab: BrowserTab, mats: [Mat], index: Int, column: Int) -> Bool {
  layers = mats.count(mat => mat.span.covers(column))
  below = mats[..index].count(mat => mat.span.covers(column))

  // Two fifths of a stack is out of the water, up to 2.2 layers, and it's squeezed into 6.9.
  height = min(F64(layers), 6.9)
  underside = height - min(0.4 * F64(layers), 2.2)
  y = 341.6 + 20.74 * (underside - height / F64(layers) * (F64(below) + 0.5))

  // There's a stripe every half a column, which is only a few pixels wide where a mat bends.
  steps = List.filled_by(10, step => F64(column) + 0.275 + 0.05 * F64(step))
  steps.any(x => is_red(color(tab, x, y)))
}

// Whether each mat is striped, from the lowest up. One that is has to be so from end to end.
fn stripes(tab: BrowserTab, mats: [Mat]) -> List<Bool> {
  List.filled_by(mats.size, index => {
    span = mats[index].span
    if not has_stripes(tab, mats, index, span.left + 1) { return false }
    expect has_stripes(tab, mats, index, span.left)
    expect has_stripes(tab, mats, index, span.right - 1)
    true
  })
}

// Whether there are reeds just outside and inside each end of where the sliding mat should be.
fn sliding_ends(tab: BrowserTab, round: Round) -> List<Bool> {
  left = round.position()
  right = left + F64(round.game.mat_width())
  [left - 0.25, left + 0.25, right - 0.25, right + 0.25].map(x => {
    [151.0, 155.0, 159.0].any(y => is_fresh_reed(color(tab, x, y)))
  })
}

// Whether any sign would be different in a turn with this much wear.
fn would_differ(round: Round, wear: Int) -> Bool {
  game = round.game
  List
    .filled_by(26, seam => warnings.hold_of(game.island, seam, wear) != game.hold_of(seam))
    .has(true)
}

// The best player covers seams before they fray, so these places on lake 1 were found by a search.
const long_game = [
  13, 5, 0, 0, 0, 0, 0, 0, 5, 13, 10, 12, 6, 0, 0, 0, 0, 1, 1, 10, 15, 5, 0, 0, 0, 0, 21, 7, 10, 14,
]

test "through changes of season and into a second year, the page warns just as the rules do" {
  set_time_limit(300s)
  tab = playing(frame_rate: 10)
  var round = Round(1, :lively), telling_turns = List<Int>(), double_turns = List<Int>()
  for turn, place in long_game {
    // The window is only large for the one frame that's read, which keeps the test quick.
    wait_until(edit round, it => it.seconds_sliding() > 0.0)
    tab.resize(1040, 560)
    wait_until(edit round, it => it.seconds_sliding() > 0.1)
    expect (turn, signs(tab), ruler(tab)) == (turn, signs_due(round), ruler_due(round))
    if would_differ(round, round.game.season().wear) { telling_turns.push(turn) }
    expect (turn, sliding_ends(tab, round)) == (turn, [false, true, true, false])
    mats = copy round.game.island.mats
    striped = stripes(tab, mats)
    if striped.count(it => it) > 1 { double_turns.push(turn) }

    tab.resize(520, 320)
    lay_at(tab, edit round, place)
    rotted = round.last?.outcome.change.rotted else []
    expect (turn, striped) == (turn, mats.map(mat => rotted.has(mat)))
  }

  // On these turns the signs depend on the coming season's wear, or on the year's.
  expect telling_turns == [9, 28, 29]
  expect double_turns == [16, 18]
}

// On lake 1 these leave 11 mats on the stake, and a cliff under the first house.
fn showing_tall_stack(width: Int, height: Int) -> BrowserTab {
  tab = continuing([10, 8, 10, 10, 9, 10, 10, 10, 10, 10, 10], width: width, height: height)
  wait(300ms)
  tab
}

// The columns in which reeds or thatch cross this height, apart from the stake and the seams'
// lines.
fn columns_crossing(tab: BrowserTab, layout: Layout, y: F64) -> List<Int> {
  List.filled_by(25, column => column).filter(column => {
    [0.25, 0.75].any(along => {
      pixel = tab.color_at(css("canvas"), layout.x(F64(column) + along), y)
      pixel.r > pixel.b + 25
    })
  })
}

test "a tall stack stays above the ruler, and its roofs below the signs and the flag" {
  (width, height) = each((1280, 720), (390, 800))
  tab = showing_tall_stack(width, height)
  layout = Layout(F64(width), F64(height))
  expect columns_crossing(tab, layout, layout.y(3.0)).has(11)
  expect columns_crossing(tab, layout, layout.ruler() - 5.0) == []

  under_flag = layout.flag() + 7.65 * layout.flag_square()
  under_signs = max(layout.sign(0).1, layout.sign(1).1) + 1.1 * layout.sign_size()
  expect columns_crossing(tab, layout, max(under_flag, under_signs)) == []
}

test "a post beside a cliff goes all the way down to a mat" {
  tab = showing_tall_stack(1280, 720)
  for y in 390..435 by 3 {
    pixel = tab.color_at(css("canvas"), 512.0, F64(y))
    expect (y, pixel.r > pixel.b + 25) == (y, true)
  }
}

fn count_down(
  tab: BrowserTab,
  x: F64,
  top: Int,
  bottom: Int,
  matches: fn(TestColor) -> Bool,
) -> Int {
  List.filled_by(bottom - top, y => tab.color_at(css("canvas"), x, F64(top + y))).count(matches)
}

test "on an upright phone, a mat is painted about two columns thick, and a sign wider than one" {
  tab = playing(width: 390, height: 800, frame_rate: 10)
  wait(200ms)

  // A column is 15 pixels wide. The mat is near the left edge, and the red seam is at 232.5.
  expect 27 <= count_down(tab, 67.5, 290, 350, is_fresh_reed) <= 31
  expect 19 <= count_down(tab, 228.0, 360, 410, is_red) <= 22
}
