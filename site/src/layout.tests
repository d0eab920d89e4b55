// A player has to see the whole stadium and read the coach at once, without scrolling.
import test_tabs { css }
import ./helpers { expect_in_window, open_stadium }

with test_tabs

test "a phone on its side shows the coach's first line, and a stadium that's no smaller for it" {
  set_time_limit(120s)
  tab = open_stadium("/?crowd=4242&match=derby", has_touch_screen: each(false, true))
  tab.resize(844, 390)
  expect_in_window(tab, 844, 390)
  expect tab.bounding_box(css(".stadium")).width >= 384.0
}

// The sizes are those of common screens, and those on each side of the style sheets' limits. A
// touch screen has larger buttons, and so a taller header.
test "the stadium and the coach show together in a window of any shape" {
  set_time_limit(120s)
  tab = open_stadium("/?crowd=4242&match=derby", has_touch_screen: each(false, true))
  width = each(576, 640, 641, 667, 844, 896, 897, 932, 1121, 1280, 1920)
  for height in [360, 375, 390, 412, 430, 432, 433, 500, 600, 680, 720, 800, 1080] {
    tab.resize(width, height)
    expect_in_window(tab, width, height)
    expect tab.bounding_box(css(".stadium")).width >= 384.0
  }
}
