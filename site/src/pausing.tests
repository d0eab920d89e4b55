// The game stands still while the help is open.
import test_tabs { css, wait }
import ./helpers { clock, note_sung, open_stadium }

with test_tabs

test "twenty seconds of reading change neither the clock nor the camps" {
  set_time_limit(120s)
  tab = open_stadium()
  tab.press("space")
  wait(2s)
  tab.click("How to play")
  camps = tab.texts(css(".camps li"))
  expect clock(tab) == "0:02" and camps.size == 12
  wait(20s)
  expect clock(tab) == "0:02" and tab.texts(css(".camps li")) == camps

  tab.press("escape")
  wait(1s)
  expect clock(tab) == "0:03" and tab.texts(css(".camps li")) != camps
  expect tab.is_visible("Sound on")
  tab.key_down("space")
  expect note_sung(tab) == "D"
}

// What's shown after the same three seconds of play, with this long in the help after each one.
fn shown_after_reading(time: Duration) -> List<Text> {
  tab = open_stadium("/?crowd=7&match=derby")
  tab.press("space")
  for _ in 0..3 {
    wait(1s)
    if time > 0s {
      tab.click("How to play")
      wait(time)
      tab.press("escape")
    }
  }

  shown = tab.texts(css(".camps li, .banner, .scoreboard dd"))
  tab.close()
  shown
}

test "a game with pauses plays out just as one without them" {
  set_time_limit(120s)
  expect shown_after_reading(5s) == shown_after_reading(0s)
}
