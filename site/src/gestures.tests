import test_tabs { open_tab, wait }
import ./visits { mats_laid }

with test_tabs

test "a double click on Start doesn't lay the first mat" {
  tab = open_tab("/?lake=1")
  tab.click("Start")
  wait(150ms)
  tab.pointer_down()
  tab.pointer_up()
  expect mats_laid(tab) == "0 of 5 mats laid this season"
}
