import test_tabs { TestColor, css, open_tab, wait }

with test_tabs

fn is_fresh_reed(color: TestColor) -> Bool { color.g > color.r + 30 and color.g > color.b + 50 }

test "a press lays a green mat on the island" {
  tab = open_tab("/")
  tab.resize(1040, 620)
  wait(1s)
  expect not is_fresh_reed(tab.color_at(css("canvas"), 350.0, 347.0))
  tab.press("space")
  wait(700ms)
  expect is_fresh_reed(tab.color_at(css("canvas"), 350.0, 347.0))
}
