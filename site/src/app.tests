// These are about the page as a whole. Each other subject has a file of its own beside this one.
import test_tabs { css, wait }
import ./helpers { clock, leaders_note, leaders_seat, open_stadium, shirt_at }
import ./rules/support/seats { south_seat }

with test_tabs

test "the page opens on a crowd of many colors" {
  set_time_limit(120s)
  tab = open_stadium()
  expect tab.texts(css("h1")) == ["Lead the Stadium"]
  expect tab.has_text(css(".coach"), "Press and hold any seat to sing.")
  expect Set.of(List.filled_by(30, n => shirt_at(tab, n * 20))).size >= 20
}

test "the example in README.md goes as it says" {
  set_time_limit(120s)
  tab = open_stadium("/?crowd=12")
  expect leaders_note(tab) == "D" and leaders_seat(tab) == south_seat
  wait(each(0s, 10s))
  for _ in 0..3 { tab.press("up") }

  expect leaders_note(tab) == "F"
  expect tab.attribute(css(".leader"), "style") == "color: rgb(56, 212, 100);"
  tab.key_down("space")
  wait(5s)
  expect clock(tab) == "0:05" and tab.texts(css(".rung.current")) == ["F"]
  expect tab.texts(css(".banner")).any(words => words.starts_with("South F "))
}

test "random use doesn't break the page" {
  set_time_limit(5m)
  open_stadium().run_random_steps(30)
}
