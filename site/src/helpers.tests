// Steps that the page tests share.
import test_tabs { BrowserTab, TestColor, css, open_blank_tab, wait }
import ./rules/bowl { Point }
import ./rules/seating { Seat, Stand }
import ./rules/support/seats { seat_near_middle }

pub fn open_stadium(address: Str = "/?crowd=7", has_touch_screen: Bool = false) -> BrowserTab {
  tab = open_blank_tab()
  if has_touch_screen { tab.add_touch_screen() }
  tab.visit(address)
  tab.set_frame_rate(5)
  wait(1s)
  tab
}

// Opens a game that has a tick in each frame of 50ms.
pub fn open_tick_by_tick(address: Str = "/?crowd=7") -> BrowserTab {
  tab = open_stadium(address)
  tab.set_frame_rate(20)
  wait(1s)
  tab
}

pub fn open_before_first_tick(address: Str) -> BrowserTab {
  tab = open_tick_by_tick(address)
  tab.click("Restart")
  tab
}

// Until there's been a click, the browser keeps a finger's sound waiting, and the test with it.
pub fn allow_sound(tab: BrowserTab) { tab.click("Restart") }

// The stands that are carried, the clock and the best time.
pub fn scoreboard(tab: BrowserTab) -> List<Text> { tab.texts(css(".scoreboard dd")) }

pub fn clock(tab: BrowserTab) -> Text { scoreboard(tab)[1] }

pub fn total_line(tab: BrowserTab) -> Text { tab.texts(css(".total"))[0] }

// The color of the shirt that's painted in a seat.
pub fn shirt_at(tab: BrowserTab, seat: Seat) -> (Int, Int, Int) { paint_at(tab, seat, 3.2) }

// The color that's painted this far down the plan from a seat.
pub fn paint_at(tab: BrowserTab, seat: Seat, down: F64) -> (Int, Int, Int) {
  scale = tab.bounding_box(css(".fans")).width / bowl.width
  point = seating.places[seat].point
  color: TestColor = tab.color_at(css(".fans"), point.x * scale, (point.y + down) * scale)
  (color.r, color.g, color.b)
}

pub fn overlay() -> Text { css(".overlay") }

pub fn press_seat(tab: BrowserTab, seat: Seat) {
  drag_from(tab, seat, 0.0)
  tab.pointer_down()
}

pub fn drag_from(tab: BrowserTab, seat: Seat, semitones: F64) {
  point = point_above(tab, seat, semitones)
  tab.point_at(overlay(), point.x, point.y)
}

pub fn touch_seat(tab: BrowserTab, seat: Seat, finger: Int = 1) {
  point = seating.places[seat].point
  tab.finger_down(overlay(), point.x, point.y, finger: finger)
}

pub fn drag_finger_from(tab: BrowserTab, seat: Seat, semitones: F64, finger: Int = 1) {
  point = point_above(tab, seat, semitones)
  tab.finger_move(overlay(), point.x, point.y, finger: finger)
}

// The point on the plan that's this many semitones above a seat, at 18 pixels for each.
fn point_above(tab: BrowserTab, seat: Seat, semitones: F64) -> Point {
  scale = bowl.width / tab.bounding_box(overlay()).width
  point = seating.places[seat].point
  Point { ..point, y: point.y - semitones * 18.0 * scale }
}

pub fn leaders_seat(tab: BrowserTab) -> Seat {
  shown = tab.attribute(css(".leader"), "transform")
  seating.places.find_where(it => shown == "translate({it.point.x.round()} {it.point.y.round()})")
    else panic("the leader is in a seat")
}

// The note on the leader's marker, whether or not they're singing it.
pub fn leaders_note(tab: BrowserTab) -> Text { tab.texts(css(".leader text"))[0] }

// The note that the leader is shown to be singing, once the last step has taken effect.
pub fn note_sung(tab: BrowserTab) -> Text? {
  wait(1s)
  tab.texts(css(".leader.singing text")).first()
}

// The stadium and the coach's line are both wholly in view, and neither covers the other.
pub fn expect_in_window(tab: BrowserTab, width: Int, height: Int) {
  (stadium, coach) = (tab.bounding_box(css(".stadium")), tab.bounding_box(css(".coach")))
  for box in [stadium, coach] {
    expect box.x >= 0.0 and box.x + box.width <= F64(width)
    expect box.y >= 0.0 and box.y + box.height <= F64(height)
  }

  expect not stadium.overlaps(coach)
}

pub fn coachs_line(tab: BrowserTab) -> Text { tab.texts(css(".coach"))[0] }

// Watches the coach at four frames a second, and expects each line that appears to stay for two
// seconds. The one that's already there, such as the opening line, may go sooner.
pub type Reader {
  pub readonly tab: BrowserTab,
  line: Text,
  shown_for: Duration = 0s,
  pub readonly lines_read: Int = 0,
}

pub fn Reader.new(tab: BrowserTab) -> Reader { Reader { tab, line: coachs_line(tab) } }

pub fn Reader.wait_a_frame(edit self) {
  wait(250ms)
  @shown_for += 250ms
  latest = coachs_line(@tab)
  if latest == @line { return }
  expect @shown_for >= 2s or @lines_read == 0
  @line = latest
  @shown_for = 0s
  @lines_read += 1
}

// Reads the coach's line and does as it says, for a second. Space is held throughout.
pub fn follow_coach(edit reader: Reader, second: Int) {
  tab = reader.tab
  words = coachs_line(tab)
  if Stand.all.first_where(it => words.contains("the {it.label} stand")) is some(stand) {
    press_seat(tab, seat_near_middle(stand, second))
    tab.pointer_up()
  }

  for _ in 0..4 {
    note = leaders_note(tab)
    if not words.contains(" {note} ") and not words.contains(" {note},") {
      if words.contains(" up ") { tab.press("up") }
      if words.contains(" down ") { tab.press("down") }
    }

    reader.wait_a_frame()
  }
}

// Follows the coach until the game is won, and leaves Space held.
pub fn play_to_win(tab: BrowserTab, before_each_second: fn()) -> Reader {
  tab.set_frame_rate(4)
  var reader = Reader(tab)
  tab.key_down("space")
  for second in 0..150 {
    if tab.is_visible(css(".result")) { return reader }
    before_each_second()
    follow_coach(edit reader, second)
  }

  panic("following the coach didn't win")
}
