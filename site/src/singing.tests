// Singing from a seat, with the mouse or a finger.
import test_tabs { BrowserTab, css, wait }
import ./helpers {
  drag_finger_from, drag_from, leaders_seat, note_sung, open_stadium, overlay, press_seat, shirt_at,
  touch_seat,
}
import ./rules/seating { Seat }
import ./rules/support/seats { east_seat, north_seat, south_seat, west_seat }

with test_tabs

test "pressing a seat sings from there, and dragging changes the pitch" {
  set_time_limit(120s)
  tab = open_stadium()
  expect note_sung(tab) is none
  press_seat(tab, east_seat)
  expect note_sung(tab) == "D"
  expect tab.attribute(css(".leader"), "transform") == "translate(927 400)"
  drag_from(tab, east_seat, 3.2)
  expect note_sung(tab) == "F"
  drag_from(tab, east_seat, -2.0)
  expect note_sung(tab) == "C"
  tab.pointer_up()
  expect note_sung(tab) is none

  // The note is kept, to be carried to another stand.
  press_seat(tab, north_seat)
  expect note_sung(tab) == "C"
}

test "the ladder puts the note that's sung level with the pointer" {
  set_time_limit(120s)
  tab = open_stadium()
  press_seat(tab, east_seat)
  drag_from(tab, east_seat, 2.0)
  wait(1s)
  expect tab.texts(css(".rung")).join(" ") == "B♭ B C C♯ D E♭ E F F♯ G A♭ A B♭"
  expect tab.texts(css(".rung.current")) == ["E"]
  (rung, face) = (tab.bounding_box(css(".rung.current")), tab.bounding_box(css(".leader .face")))
  expect (rung.y + rung.height / 2.0).is_near(face.y + face.height / 2.0 - 36.0, 1.0)
  tab.pointer_up()
  expect tab.count(css(".rung")) == 0
}

// The colors of the pitches that are within ten cents of D.
fn is_amber(shirt: (Int, Int, Int)) -> Bool { shirt is (255, 175..=185, 44..=48) }

// Counts them in the row of a stand's middle seat, and in the row in front.
fn amber_shirts_round(tab: BrowserTab, middle: Seat) -> Int {
  List.filled_by(25, n => shirt_at(tab, middle - 18 + n)).count(is_amber)
}

test "the fans round the leader take the leader's color, and those across the field don't" {
  set_time_limit(120s)
  tab = open_stadium()
  press_seat(tab, north_seat)
  wait(5s)
  expect amber_shirts_round(tab, north_seat) >= 6
  expect amber_shirts_round(tab, south_seat) <= 1
}

test "pressing the field doesn't sing" {
  set_time_limit(120s)
  tab = open_stadium()
  tab.point_at(overlay(), 340.0, 400.0)
  tab.pointer_down()
  expect note_sung(tab) is none
}

test "a held note stops when the breath runs out, and starts again when it's back" {
  set_time_limit(120s)
  tab = open_stadium()
  press_seat(tab, north_seat)
  wait(10s)
  expect note_sung(tab) == "D"

  // About one second of twelve is left, give or take a frame.
  expect tab.attribute(css(".leader .gauge"), "stroke-dasharray")
    is some("6 100" | "7 100" | "8 100" | "9 100" | "10 100")
  wait(1s)
  expect note_sung(tab) is none
  wait(1s)
  expect tab.is_visible("You're out of breath. Let go between notes to save it.")
  expect note_sung(tab) == "D"
}

test "letting go for a moment, even to change seats, doesn't bring a whole new breath" {
  set_time_limit(120s)
  tab = open_stadium()
  press_seat(tab, north_seat)
  wait(10s)
  tab.pointer_up()
  wait(200ms)
  press_seat(tab, east_seat)

  // Two seconds were left, and the rest brought back one more.
  wait(1s)
  expect note_sung(tab) == "D"
  wait(1s)
  expect note_sung(tab) is none
}

test "a second finger neither takes the voice nor ends it, and an interruption does end it" {
  set_time_limit(120s)
  tab = open_stadium()
  touch_seat(tab, east_seat)
  touch_seat(tab, west_seat, finger: 2)
  drag_finger_from(tab, west_seat, 5.0, finger: 2)
  tab.finger_up(finger: 2)
  expect note_sung(tab) == "D"
  expect leaders_seat(tab) == east_seat
  tab.cancel_touch()
  expect note_sung(tab) is none
}
