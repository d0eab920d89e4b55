// Someone with only a keyboard can do and see what someone with a mouse can.
import test_tabs { BrowserTab, css, wait }
import ./helpers {
  clock, drag_from, leaders_note, leaders_seat, note_sung, open_stadium, press_seat,
}
import ./rules/support/seats { south_seat }

with test_tabs

test "the keys sing, change the pitch and change seats" {
  set_time_limit(120s)
  tab = open_stadium()
  tab.key_down("space")
  tab.press("up")
  tab.press("up")
  expect note_sung(tab) == "E"
  tab.press("down")
  expect note_sung(tab) == "E♭"
  for _ in 0..4 { tab.press("right") }

  expect tab.bounding_box(css(".leader .face")).x > 600.0
  tab.key_up("space")
  expect note_sung(tab) is none
}

test "a held arrow glides by much less than a semitone at each repeat" {
  set_time_limit(120s)
  tab = open_stadium()
  tab.key_down("up")
  for _ in 0..8 { tab.key_repeat("up") }

  tab.key_up("up")
  tab.key_down("space")
  expect note_sung(tab) == "E"
}

test "holding Space shows the ladder" {
  set_time_limit(120s)
  tab = open_stadium()
  tab.key_down("space")
  tab.press("up")
  wait(1s)
  expect tab.texts(css(".rung.current")) == ["E♭"]
  stadium = tab.bounding_box(css(".stadium"))
  expect tab.bounding_boxes(css(".rung")).all(rung => rung.overlaps(stadium))
  tab.key_up("space")
  expect tab.count(css(".rung")) == 0
}

// The page's words and the ladder's bars, a second from now.
fn shown_next(tab: BrowserTab) -> (Text, List<Text?>) {
  wait(1s)
  bars = List.filled_by(
    tab.count(css(".rung")),
    n => tab.attribute(css(".rung:nth-child({n + 1}) i"), "style"),
  )
  shown = (tab.screen(), bars)
  tab.close()
  shown
}

test "the keys show all that the pointer does, for the same seat and pitch" {
  set_time_limit(120s)
  (steps, semitones) = each((0, 0), (4, 2), (16, 5))
  by_keys = open_stadium()
  for _ in 0..steps { by_keys.press("left") }
  by_keys.key_down("space")
  for _ in 0..semitones { by_keys.press("up") }
  seat = leaders_seat(by_keys)
  shown = shown_next(by_keys)

  by_pointer = open_stadium()
  press_seat(by_pointer, seat)
  drag_from(by_pointer, seat, F64(semitones))
  expect shown == shown_next(by_pointer)
}

test "keys that are pressed with Ctrl, Alt or Meta are left to the browser" {
  set_time_limit(120s)
  tab = open_stadium("/?crowd=12")
  for modifier in ["ctrl", "alt", "meta"] {
    for key in ["space", "up", "right"] {
      tab.press("{modifier}+{key}")
      wait(200ms)
      expect not tab.is_visible(css(".leader.singing"))
      expect leaders_note(tab) == "D" and leaders_seat(tab) == south_seat
    }
  }

  wait(1s)
  expect clock(tab) == "0:00"
}

test "the pitch and the ladder stop at each end of the leader's range" {
  set_time_limit(120s)
  tab = open_stadium("/?crowd=12")
  for _ in 0..25 { tab.press("up") }
  tab.key_down("space")
  expect note_sung(tab) == "A♭"
  expect rungs_from_bottom(tab) == "D E♭ E F F♯ G A♭"
  tab.key_up("space")
  expect note_sung(tab) is none

  for _ in 0..45 { tab.press("down") }
  tab.key_down("space")
  expect note_sung(tab) == "A♭"
  expect rungs_from_bottom(tab) == "A♭ A B♭ B C C♯ D"
}

fn rungs_from_bottom(tab: BrowserTab) -> Text {
  boxes = tab.bounding_boxes(css(".rung"))
  for i in 1..boxes.size { expect boxes[i].y < boxes[i - 1].y }

  tab.texts(css(".rung")).join(" ")
}
