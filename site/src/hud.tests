import test_tabs { BoundingBox, css }
import ./picture/layout { Layout }
import ./visits { play_first_season, playing }

with test_tabs

// What the player aims by, from the top of the sliding mat down to the words under the ruler.
fn field(width: Int, height: Int) -> BoundingBox {
  layout = Layout(F64(width), F64(height))
  (x, y) = (layout.x(0.0), layout.y(layout.rail() - 0.5))
  BoundingBox { x, y, width: layout.x(25.0) - x, height: layout.y(5.4) + 22.0 - y }
}

test "on a small phone, the news of a new season doesn't hide the sliding mat" {
  set_time_limit(120s)
  tab = playing()
  play_first_season(tab)
  tab.resize(375, 553)
  expect tab.bounding_boxes(css(".news p")).map(box => box.overlaps(field(375, 553)))
    == [false, false]
}
