import test_tabs { BrowserTab, css, open_tab, wait }

with test_tabs

fn figures(tab: BrowserTab) -> List<Text> { tab.texts(css(".figures dd")) }

test "the figures follow the game" {
  tab = open_tab("/")
  expect figures(tab) == ["Harvest", "0", "15 need 12", "0 of 3", ""]
  wait(1s)
  tab.press("space")
  expect figures(tab) == ["Harvest", "0", "10 need 12", "0 of 3", ""]
  expect tab.texts(css(".news p")) == ["A section drifts away."]
  expect tab.is_visible("A family arrives in 4 mats. Widen the island by 2 columns.")
}
