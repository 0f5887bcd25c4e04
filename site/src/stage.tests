// These read the canvas back. In a window of this size a column is 40 pixels wide, the first one
// starts at 20, a layer is about 21 high, and the waterline is at 342.
import test_tabs { BrowserTab, TestColor, css, wait }
import ./visits { playing }

with test_tabs

fn playing_large() -> BrowserTab { playing(width: 1040, height: 560) }

fn color(tab: BrowserTab, edge: F64, y: F64) -> TestColor {
  tab.color_at(css("canvas"), 20.0 + 40.0 * edge, y)
}

fn is_fresh_reed(color: TestColor) -> Bool { color.g > color.r + 30 and color.g > color.b + 50 }

fn is_red(color: TestColor) -> Bool { color.r > 190 and color.g < 130 and color.b < 130 }

// The signs hang in a row under the sliding mat. This looks just beside a sign's white mark.
fn signs(tab: BrowserTab) -> List<(Int, Text)> {
  var found = List<(Int, Text)>()
  for seam in 1..25 {
    match color(tab, F64(seam) - 0.075, 179.0) {
      TestColor { r: 240, g: 64, b: 42, .. } => found.push((seam, "parting"))
      TestColor { r: 18, g: 161, b: 80, .. } => found.push((seam, "covered"))
      TestColor { r: 255, g: 197, b: 61, .. } => found.push((seam, "fraying"))
      else => continue
    }
  }

  found
}

// One letter for each column of the ruler: s for safe, R for at risk, and a dot for water.
fn ruler(tab: BrowserTab) -> Text {
  List
    .filled_by(25, column => {
      bar = color(tab, F64(column) + 0.4, 453.0)
      if is_red(bar) { "R" } else if bar.r == 223 and bar.g == 243 { "s" } else { "." }
    })
    .join("")
}

test "a press lays a green mat on the island" {
  tab = playing_large()
  wait(150ms)
  expect not is_fresh_reed(color(tab, 3.25, 337.0))
  tab.press("space")
  wait(700ms)
  expect is_fresh_reed(color(tab, 3.25, 337.0))
}

test "a weak seam has a sign, which turns green while the mat would cover it" {
  tab = playing_large()
  wait(150ms)
  expect signs(tab) == [(10, "fraying"), (15, "parting")]
  wait(1600ms)
  expect signs(tab) == [(10, "fraying"), (15, "covered")]

  // Now the mat's end is on the seam, and doesn't cross it.
  wait(410ms)
  expect signs(tab) == [(10, "fraying"), (15, "parting")]
}

test "the ruler shows the ground at risk, and that's the ground that goes" {
  tab = playing_large()
  wait(600ms)
  expect ruler(tab) == ".....ssssssssssRRRRR....."
  tab.press("space")
  wait(1900ms)
  expect ruler(tab) == "....sssssssssss.........."
}

// Whether the stripes of a marked mat show anywhere under water in this column.
fn is_striped(tab: BrowserTab, column: Int) -> Bool {
  for y in 350..410 by 6 {
    for along in [0.3, 0.45, 0.6] {
      if is_red(color(tab, F64(column) + along, F64(y))) { return true }
    }
  }

  false
}

test "the mat that's about to rot is striped for the whole turn, and then the next one is" {
  tab = playing_large()
  wait(150ms)
  expect [8, 16].map(column => is_striped(tab, column)) == [false, true]
  wait(1500ms)
  expect [8, 16].map(column => is_striped(tab, column)) == [false, true]
  tab.press("space")
  wait(800ms)
  expect [8, 16].map(column => is_striped(tab, column)) == [true, false]
}

fn waves(tab: BrowserTab) -> List<TestColor> {
  List.filled_by(12, step => color(tab, 22.0 + F64(step) / 4.0, 342.0))
}

test "with reduced motion the scenery stands still, and the mat still slides" {
  tab = playing_large()
  tab.set_reduced_motion(true)
  wait(200ms)
  still = waves(tab)
  expect not is_fresh_reed(color(tab, 12.25, 155.0))
  wait(1s)
  expect waves(tab) == still
  expect is_fresh_reed(color(tab, 12.25, 155.0))
  tab.set_reduced_motion(false)
  wait(100ms)
  expect waves(tab) != still
}

fn sky(tab: BrowserTab) -> List<Int> {
  List.filled_by(25, column => color(tab, F64(column) + 0.3, 200.0).r)
}

test "the beam lights just the columns that the mat would land on" {
  tab = playing_large()
  tab.set_reduced_motion(true)
  wait(300ms)
  early = sky(tab)
  wait(1450ms)
  late = sky(tab)
  lit = List.filled_by(25, column => {
    if early[column] > late[column] {
      "e"
    } else if late[column] > early[column] {
      "l"
    } else {
      "."
    }
  })

  expect lit.join("") == "..eeeeeeee..llllllll....."
}

// Whether the third family's turquoise curtain hangs in a house that starts at this column.
fn has_third_house(tab: BrowserTab, left: Int) -> Bool {
  for y in 260..320 by 4 {
    if color(tab, F64(left) + 1.1, F64(y)) is TestColor { r: 25, g: 181, b: 165, .. } {
      return true
    }
  }

  false
}

test "a house is drawn on its columns, and moves in when they drift away" {
  tab = playing_large()
  wait(1s)
  expect has_third_house(tab, 16) and not has_third_house(tab, 12)
  tab.press("space")
  wait(1800ms)
  expect has_third_house(tab, 12) and not has_third_house(tab, 16)
}
