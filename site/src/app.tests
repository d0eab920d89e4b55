// These are about the page as a whole. Each other subject has a file of its own beside this one.
import test_tabs { css }
import ./helpers { open_stadium, shirt_at }

with test_tabs

test "the page opens on a crowd of many colors" {
  set_time_limit(120s)
  tab = open_stadium()
  expect tab.texts(css("h1")) == ["Lead the Stadium"]
  expect tab.has_text(css(".coach"), "Press and hold any seat to sing.")
  expect Set.of(List.filled_by(30, n => shirt_at(tab, n * 20))).size >= 20
}

test "random use doesn't break the page" {
  set_time_limit(5m)
  open_stadium().run_random_steps(30)
}
