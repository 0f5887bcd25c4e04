import test_tabs { css, open_tab, wait }

with test_tabs

test "a press lays a green mat on the island" {
  tab = open_tab("/")
  tab.resize(1040, 620)
  wait(1s)
  sky = tab.color_at(css("canvas"), 520.0, 328.0)
  expect sky.b > sky.g
  tab.press("space")
  wait(700ms)
  mat = tab.color_at(css("canvas"), 520.0, 338.0)
  expect mat.g > mat.r and mat.g > mat.b
}
