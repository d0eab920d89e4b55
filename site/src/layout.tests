// A player has to see the whole stadium and read the coach at once, without scrolling.
import test_tabs { BrowserTab, css }
import ./helpers { open_stadium }

with test_tabs

fn expect_in_window(tab: BrowserTab, width: Int, height: Int) {
  (stadium, coach) = (tab.bounding_box(css(".stadium")), tab.bounding_box(css(".coach")))
  for box in [stadium, coach] {
    expect box.x >= 0.0 and box.x + box.width <= F64(width)
    expect box.y >= 0.0 and box.y + box.height <= F64(height)
  }

  expect not stadium.overlaps(coach)
}

test "a phone on its side shows the coach's first line, and a stadium that's no smaller for it" {
  set_time_limit(120s)
  tab = open_stadium("/?crowd=4242&match=derby")
  tab.resize(844, 390)
  expect_in_window(tab, 844, 390)
  expect tab.bounding_box(css(".stadium")).width >= 384.0
}
