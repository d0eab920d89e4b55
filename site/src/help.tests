// The help opens and closes, and the game stands still while it's open.
import test_tabs { css, wait }
import ./helpers { clock, note_sung, open_before_first_tick, open_stadium, total_line }

with test_tabs

type Exit = button | escape | outside

test "the help opens, and closing it in any way hands the keys back" {
  set_time_limit(120s)
  tab = open_stadium()
  tab.click("How to play")
  expect tab.has_text(css("dialog"), "Hold all eight on one note for three seconds.")
  match each(Exit.all) {
    :button => tab.click("Back to the stands")
    :escape => tab.press("escape")
    :outside => {
      tab.point_at(css("dialog"), -40.0, 40.0)
      tab.pointer_down()
      tab.pointer_up()
    }
  }

  expect not tab.is_visible(css("dialog"))
  tab.key_down("space")
  expect note_sung(tab) == "D"
}

test "the help opens at its beginning, in a window of any size" {
  set_time_limit(120s)
  (width, height) = each((320, 640), (360, 740), (844, 390), (1280, 800))
  tab = open_stadium()
  tab.resize(width, height)
  tab.click("How to play")
  expect tab.bounding_box(css("dialog h2")).y >= tab.bounding_box(css("dialog")).y
}

test "twenty seconds of reading change neither the clock nor the camps" {
  set_time_limit(120s)
  tab = open_stadium()
  tab.press("space")
  wait(2s)
  tab.click("How to play")
  camps = tab.texts(css(".camps li"))
  expect clock(tab) == "0:02" and camps.size == 12
  wait(20s)
  expect clock(tab) == "0:02" and tab.texts(css(".camps li")) == camps

  tab.press("escape")
  wait(1s)
  expect clock(tab) == "0:03" and tab.texts(css(".camps li")) != camps
  expect tab.is_visible("Sound on")
  tab.key_down("space")
  expect note_sung(tab) == "D"
}

// What's shown after the same three seconds of play, with this long in the help after each one.
fn shown_after_reading(time: Duration) -> List<Text> {
  tab = open_stadium("/?crowd=7&match=derby")
  tab.press("space")
  for _ in 0..3 {
    wait(1s)
    if time > 0s {
      tab.click("How to play")
      wait(time)
      tab.press("escape")
    }
  }

  shown = tab.texts(css(".camps li, .banner, .scoreboard dd"))
  tab.close()
  shown
}

test "a game with pauses plays out just as one without them" {
  set_time_limit(120s)
  expect shown_after_reading(5s) == shown_after_reading(0s)
}

test "the help points to the line under the camps, which stands still behind it" {
  set_time_limit(120s)
  line = "459 singing + 112 out of breath + 29 can't reach = 600 fans"
  tab = open_before_first_tick("/?crowd=4242&match=derby")
  tab.set_frame_rate(4)
  wait(10s)
  expect total_line(tab) == line
  tab.click("How to play")
  expect tab.has_text(css("dialog"), "The line under the camps says how many")
  wait(20s)
  expect total_line(tab) == line
}
