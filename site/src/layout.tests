// A player has to see the whole stadium and read the coach at once, without scrolling.
import test_tabs { BrowserTab, css, wait }
import ./helpers {
  Reader, coachs_line, expect_in_window, follow_coach, open_before_first_tick, open_stadium,
  press_seat, total_line,
}
import ./rules/support/seats { easternmost_seat }

with test_tabs

test "a phone on its side shows the coach's first line, and a stadium that's no smaller for it" {
  set_time_limit(120s)
  tab = open_stadium("/?crowd=4242&match=derby", has_touch_screen: each(false, true))
  tab.resize(844, 390)
  expect_in_window(tab, 844, 390)
  expect tab.bounding_box(css(".stadium")).width >= 384.0
}

test "the page fits a phone, even with the leader at its edge" {
  set_time_limit(120s)
  tab = open_stadium()
  tab.resize(360, 740)
  press_seat(tab, easternmost_seat)
  wait(1s)
  expect not tab.overflows_horizontally(css("html"))
  expect tab.bounding_boxes(css(".rung")).all(box => box.x >= 0.0 and box.x + box.width <= 360.0)
}

test "a phone on its side shows every kind of line that the coach has, through a whole Derby" {
  set_time_limit(8m)
  tab = open_stadium("/?crowd=4242&match=derby")
  tab.resize(844, 390)
  tab.set_frame_rate(4)
  var unseen: List<Text> = [
    "Press", "of breath", "weakest", "too far", "Stay on", "Now glide", "Hold it", "microphone",
  ]
  var reader = Reader(tab)
  for second in 0..240 {
    expect_in_window(tab, 844, 390)
    words = coachs_line(tab)
    unseen.retain(part => not words.contains(part))
    if unseen.is_empty() { break }
    if second == 0 { tab.key_down("space") }
    follow_coach(edit reader, second)
  }

  expect unseen == []
}

// The sizes are those of common screens, and those on each side of the style sheets' limits. A
// touch screen has larger buttons, and so a taller header.
test "the stadium and the coach show together in a window of any shape" {
  set_time_limit(120s)
  tab = open_stadium("/?crowd=4242&match=derby", has_touch_screen: each(false, true))
  width = each(576, 640, 641, 667, 844, 896, 897, 932, 1121, 1280, 1920)
  for height in [360, 375, 390, 412, 430, 432, 433, 500, 600, 680, 720, 800, 1080] {
    tab.resize(width, height)
    expect_in_window(tab, width, height)
    expect tab.bounding_box(css(".stadium")).width >= 384.0
  }
}

// The height of the camps' panel in each window. Also checks that each term of the line under the
// camps is on one row, and inside the panel.
fn heights_of_camps(tab: BrowserTab) -> List<F64> {
  var heights = List<F64>()
  for (width, height) in [(320, 640), (390, 800), (450, 800), (844, 390), (1280, 720)] {
    tab.resize(width, height)
    expect not tab.overflows_horizontally(css("html, .panel, .total"))
    panel = tab.bounding_box(css(".panel:has(.total)"))
    row = tab.bounding_boxes(css(".total b"))[0].height
    for term in tab.bounding_boxes(css(".total span")) {
      expect term.height <= row
      expect term.x >= panel.x and term.x + term.width <= panel.x + panel.width
      expect term.y + term.height <= panel.y + panel.height
    }

    heights.push(panel.height)
  }

  heights
}

test "the line under the camps fits its panel, which is as tall whatever the figures" {
  set_time_limit(120s)
  tab = open_before_first_tick("/?crowd=12")
  heights = heights_of_camps(tab)
  expect total_line(tab).contains("600 resting")
  wait(50ms)
  expect heights_of_camps(tab) == heights and total_line(tab).starts_with("596 singing")
  wait(200ms)
  tab.set_frame_rate(4)
  wait(19750ms)
  expect heights_of_camps(tab) == heights and total_line(tab).starts_with("476 singing")
  tab.close()

  other = open_before_first_tick("/?crowd=7")
  wait(50ms)
  expect heights_of_camps(other) == heights and total_line(other).starts_with("593 singing")
}
