// Someone with only a keyboard can do and see what someone with a mouse can.
import test_tabs { css, wait }
import ./helpers { open_stadium }

with test_tabs

test "holding Space shows the ladder" {
  set_time_limit(120s)
  tab = open_stadium()
  tab.key_down("space")
  tab.press("up")
  wait(1s)
  expect tab.texts(css(".rung.current")) == ["E♭"]
  tab.key_up("space")
  expect tab.count(css(".rung")) == 0
}
