import test_tabs { css }
import ./helpers { open_stadium, shirt_at }

with test_tabs

test "the page opens on a crowd of many colors" {
  tab = open_stadium()
  expect tab.texts(css("h1")) == ["Lead the Stadium"]
  expect Set.of(List.filled_by(30, n => shirt_at(tab, n * 20))).size >= 20
}
