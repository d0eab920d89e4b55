// A chant takes a win, which is slow to play in a page, so each of these tests goes a long way.
import test_tabs { BrowserTab, css, wait }
import ./helpers {
  Reader, coachs_line, expect_in_window, leaders_note, open_stadium, paint_at, play_to_win,
  press_seat, scoreboard, total_line,
}
import ./rules/support/seats { north_seat, south_seat }

with test_tabs

fn wait_frames(edit reader: Reader, count: Int) {
  for _ in 0..count { reader.wait_a_frame() }
}

// Moves by a semitone in each frame, with Space held.
fn glide(edit reader: Reader, key: Str, to: Str) {
  for _ in 0..12 {
    if leaders_note(reader.tab) == to { return }
    reader.tab.press(key)
    reader.wait_a_frame()
  }

  panic("the glide never arrived")
}

// Wins by obeying the coach, and leaves the stadium on D and the leader rested.
fn win_on_d(tab: BrowserTab) {
  var reader = play_to_win(tab, () => { expect not tab.is_visible("Teach a chant") })
  take_breath(edit reader)
  glide(edit reader, "down", "D")
  wait_frames(edit reader, 4)
  tab.key_up("space")
  wait_frames(edit reader, 8)
}

// Fills the leader's lungs, and sings for long enough to stir the crowd but not to write a note.
fn take_breath(edit reader: Reader) {
  reader.tab.key_up("space")
  wait_frames(edit reader, 10)
  reader.tab.key_down("space")
  wait_frames(edit reader, 3)
}

fn write(edit reader: Reader, key: Str, note: Str) {
  glide(edit reader, key, note)
  wait_frames(edit reader, 7)
}

fn written(tab: BrowserTab) -> Text { tab.texts(css(".chant .note")).join(" ") }

fn state(tab: BrowserTab) -> Text { tab.texts(css(".chant .state"))[0] }

fn beat(tab: BrowserTab) -> Text { tab.texts(css(".chant [aria-current=true]")).join(" ") }

// The stadium, the coach's line and all of the chant are in view, and none covers another.
fn expect_chant_in_window(tab: BrowserTab, width: Int, height: Int) {
  expect_in_window(tab, width, height)
  boxes = tab.bounding_boxes(css(".stadium, .coach, .chant :is(li, p, strong, button)"))
  for i, box in boxes {
    expect box.x >= 0.0 and box.x + box.width <= F64(width)
    expect box.y >= 0.0 and box.y + box.height <= F64(height)
    expect not boxes[..i].any(other => other.overlaps(box))
  }

  expect not tab.overflows_horizontally(css("html, .chant, .chant li, .chant p, .chant button"))
}

// Two phones come last, after the sizes on each side of the style sheet's limits.
fn expect_chant_in_any_window(tab: BrowserTab) {
  sizes = [
    (576, 360), (641, 360), (576, 608), (576, 609), (896, 433), (896, 608), (896, 609), (897, 432),
    (897, 433), (1280, 600), (1920, 1080), (575, 650), (360, 660), (844, 390), (390, 800),
  ]
  for (width, height) in sizes {
    tab.resize(width, height)
    expect_chant_in_window(tab, width, height)
  }
}

fn has_scarf(tab: BrowserTab, seat: Int) -> Bool { paint_at(tab, seat, -8.7) == (255, 255, 255) }

fn expect_keys_handed_back(tab: BrowserTab, button: Str) {
  tab.press_in(button, "enter")
  expect tab.is_focused(css(".stadium"))
}

test "a winner teaches D, F, C, and it spreads from the South until they've got it" {
  set_time_limit(15m)
  tab = open_stadium("/?crowd=12")
  tab.resize(420, 800)  // A small window is quicker to paint.
  win_on_d(tab)
  times = scoreboard(tab)[1..]
  expect tab.has_text(css(".coach"), "teach a chant")
  expect_keys_handed_back(tab, "Teach a chant")
  expect tab.has_text(css(".coach"), "hold it for a second to write it")
  expect state(tab) == "0 of 8 notes" and tab.is_disabled("Undo")

  tab.set_frame_rate(20)
  wait(250ms)
  press_seat(tab, south_seat)
  wait(950ms)
  expect state(tab) == "Writing D" and written(tab) == ""
  expect tab.value(css("progress")) == "19" and tab.attribute(css("progress"), "max") == "20"
  wait(50ms)
  expect state(tab) == "1 of 8 notes" and written(tab) == "D"
  expect tab.attribute(css(".chant .note"), "style") == "color: rgb(255, 180, 46);"
  tab.pointer_up()

  // A click on a disabled button hands the keys back too.
  tab.point_at(css(".chant .buttons"), 300.0, 10.0)
  tab.pointer_down()
  tab.pointer_up()
  expect tab.is_focused(css(".stadium"))

  tab.set_frame_rate(4)
  var reader = Reader(tab)
  tab.key_down("space")
  wait_frames(edit reader, 8)
  write(edit reader, "up", "F")
  expect written(tab) == "D F" and tab.is_disabled("Sing it back")
  write(edit reader, "down", "C")
  expect written(tab) == "D F C"
  tab.key_up("space")

  tab.set_frame_rate(20)
  wait(250ms)
  expect_keys_handed_back(tab, "Sing it back")
  expect tab.has_text(css(".coach"), "Let the chant spread") and not tab.is_visible("Undo")
  wait(350ms)
  tab.click("How to play")
  wait(20s)
  tab.press("escape")
  wait(400ms)
  expect beat(tab) == "D" and state(tab) == "75 of 600 chanting"
  wait(50ms)
  expect beat(tab) == "F" and state(tab) != "75 of 600 chanting"

  tab.set_frame_rate(4)
  wait(1s)
  expect beat(tab) == "C"
  tab.resize(1280, 800)
  wait(1s)
  expect beat(tab) == "rest"
    and has_scarf(tab, south_seat + 1)
    and not has_scarf(tab, north_seat + 1)
  tab.resize(420, 800)

  expect not tab.is_visible("They've got it!")
  expect test_tabs.becomes_true(42s, () => state(tab) == "600 of 600 chanting")
  expect test_tabs.becomes_true(6s, () => tab.is_visible(css(".chant strong")))
  expect tab.texts(css(".headline")).has("They've got it!")
  wait(6s)
  expect tab.texts(css(".chant strong")) == ["They've got it!"]
  expect_chant_in_any_window(tab)
  expect test_tabs.becomes_true(3s, () => beat(tab) == "rest")
  expect total_line(tab) == "0 singing + 0 out of breath + 0 can't reach + 600 resting = 600 fans"
  expect scoreboard(tab)[1..] == times and tab.is_visible("Take on the League")

  expect_keys_handed_back(tab, "Stop")
  expect written(tab) == "D F C" and state(tab) == "3 of 8 notes"
  expect not tab.is_visible("They've got it!")
  expect tab.has_text(css(".coach"), "Sing it back")
  tab.click("Restart")
  expect tab.count(css(".chant")) == 0 and not tab.is_visible("Teach a chant")
}

test "on a touch screen, a chant of eight notes shows with the stadium in a window of any shape" {
  set_time_limit(15m)
  tab = open_stadium("/?crowd=12", has_touch_screen: true)
  tab.resize(390, 800)
  tab.tap("Tap to start")
  win_on_d(tab)
  expect_chant_in_any_window(tab)
  tab.tap("Teach a chant")
  var reader = Reader(tab)
  tab.key_down("space")
  write(edit reader, "up", "D")

  for _ in 0..7 { tab.press("up") }
  wait_frames(edit reader, 20)
  expect written(tab) == "D" and coachs_line(tab).starts_with("Go back for the crowd. Drag down")
  glide(edit reader, "down", "F")
  take_breath(edit reader)
  for note in ["E", "E♭", "C♯"] { write(edit reader, "down", note) }
  take_breath(edit reader)
  for note in ["E♭", "F♯", "G"] { write(edit reader, "up", note) }
  take_breath(edit reader)
  for note in ["A♭", "B♭"] { write(edit reader, "up", note) }
  expect written(tab) == "D E E♭ C♯ E♭ F♯ G A♭" and state(tab) == "8 of 8 notes"
  expect_chant_in_any_window(tab)

  tab.key_up("space")
  tab.tap("Undo")
  expect written(tab) == "D E E♭ C♯ E♭ F♯ G" and tab.is_focused(css(".stadium"))
  tab.key_down("space")
  write(edit reader, "up", "B♭")
  tab.key_up("space")
  tab.tap("Sing it back")
  wait(250ms)
  expect written(tab) == "D E E♭ C♯ E♭ F♯ G B♭"
  expect_chant_in_any_window(tab)
}
