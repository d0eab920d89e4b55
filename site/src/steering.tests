// The pointer, the keys and the toolbar all steer one voice, and can be used at once.
import test_tabs { css, wait }
import ./helpers { drag_from, note_sung, open_stadium, overlay, press_seat }

with test_tabs

test "a drag goes on from where the arrows left the pitch, even past the end of the range" {
  set_time_limit(120s)
  tab = open_stadium()
  press_seat(tab, 339)
  for _ in 0..3 { tab.press("up") }

  drag_from(tab, 339, 0.1)
  expect note_sung(tab) == "F"

  drag_from(tab, 339, 20.0)
  tab.press("down")
  wait(1s)
  drag_from(tab, 339, 19.0)
  expect note_sung(tab) == "F♯"
}

test "a restart ends a finger's drag, and another finger can sing" {
  set_time_limit(120s)
  tab = open_stadium()
  tab.click("Sound off")
  tab.finger_down(overlay(), 927.0, 400.0)
  tab.click("Restart")
  expect note_sung(tab) is none
  expect tab.count(css(".rung")) == 0
  tab.finger_down(overlay(), 113.0, 400.0, finger: 2)
  expect note_sung(tab) == "D"
}
