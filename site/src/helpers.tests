// Steps that the page tests share.
import test_tabs { BrowserTab, TestColor, css, open_tab, wait }
import ./rules/bowl
import ./rules/seating { Seat }

pub fn open_stadium(address: Str = "/") -> BrowserTab {
  tab = open_tab(address)
  tab.set_frame_rate(5)
  wait(1s)
  tab
}

// The color of the shirt that's painted in a seat.
pub fn shirt_at(tab: BrowserTab, seat: Seat) -> (Int, Int, Int) {
  scale = tab.bounding_box(css(".fans")).width / bowl.width
  point = seating.places[seat].point
  color: TestColor = tab.color_at(css(".fans"), point.x * scale, (point.y + 2.5) * scale)
  (color.r, color.g, color.b)
}
