// The coach's lines stay for long enough to be read.
import test_tabs { wait }
import ./helpers { Reader, coachs_line, drag_from, open_stadium, press_seat }
import ./rules/support/seats { south_seat }

with test_tabs

test "a line stays for two seconds, however wildly the leader drags" {
  set_time_limit(120s)
  tab = open_stadium()
  tab.set_frame_rate(4)
  var reader = Reader(tab)
  press_seat(tab, south_seat)
  for step in 0..48 {
    drag_from(tab, south_seat, F64(step * 5 % 12 - 6))
    reader.wait_a_frame()
  }

  expect reader.lines_read >= 5
}

test "the opening line goes at the first note, and comes back at once with a new game" {
  set_time_limit(120s)
  tab = open_stadium()
  opening = coachs_line(tab)
  tab.click("Restart")
  tab.key_down("space")
  wait(200ms)
  expect coachs_line(tab) != opening
  tab.click(each("Restart", "New crowd", "Derby"))
  expect coachs_line(tab) == opening
}

test "time behind the help doesn't count toward a line's two seconds" {
  set_time_limit(120s)
  tab = open_stadium()
  tab.key_down("space")
  wait(200ms)
  first = coachs_line(tab)
  tab.click("How to play")
  wait(5s)
  tab.press("escape")
  wait(1800ms)
  expect coachs_line(tab) == first
  expect test_tabs.becomes_true(600ms, () => coachs_line(tab) != first)
}
