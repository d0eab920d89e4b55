// A phone begins with "Tap to start".
import test_tabs { BrowserTab, css, wait }
import ./helpers {
  clock, expect_in_window, leaders_seat, note_sung, open_stadium, overlay, touch_seat,
}
import ./rules/bowl
import ./rules/seating { places }
import ./rules/support/seats { north_seat, south_seat }

with test_tabs

fn open_on_phone() -> BrowserTab {
  tab = open_stadium(has_touch_screen: true)
  tab.resize(390, 800)
  expect tab.is_visible("Tap to start")
  tab
}

test "the tap to start turns the sound on, and doesn't sing, move the leader or start the clock" {
  set_time_limit(120s)
  tab = open_on_phone()
  (north, scale) = (places[north_seat].point, tab.bounding_box(overlay()).width / bowl.width)
  tab.finger_down("Tap to start", north.x * scale, north.y * scale)
  tab.finger_up()
  expect not tab.is_visible("Tap to start") and tab.is_visible("Sound on")
  expect tab.is_focused(css(".stadium"))
  wait(200ms)
  expect not tab.is_visible(css(".leader.singing"))
  wait(2s)
  expect leaders_seat(tab) == south_seat
  expect clock(tab) == "0:00"

  touch_seat(tab, north_seat)
  expect note_sung(tab) == "D"
}

test "the button covers just the stadium, whichever way the phone is held" {
  set_time_limit(120s)
  tab = open_on_phone()
  for (width, height) in [(390, 800), (844, 390)] {
    tab.resize(width, height)
    expect tab.bounding_box("Tap to start") == tab.bounding_box(css(".stadium"))
    expect_in_window(tab, width, height)
  }
}

type Way = tap | sound_button | space

test "the button stays until the sound is started or turned off, and only a reload brings it back" {
  set_time_limit(120s)
  tab = open_on_phone()
  for label in ["Restart", "How to play", "Back to the stands"] { tab.tap(label) }

  tab.press("left")
  expect tab.is_visible("Tap to start")
  way = each(Way.all)
  match way {
    :tap => tab.tap("Tap to start")
    :sound_button => tab.tap("Sound on")
    :space => tab.press("space")
  }

  expect not tab.is_visible("Tap to start")
  sound_button = if way == :sound_button { "Sound off" } else { "Sound on" }
  for label in [sound_button, "Restart", "New crowd", "Derby"] {
    tab.tap(label)
    expect not tab.is_visible("Tap to start")
  }

  tab.reload()
  expect tab.is_visible("Tap to start")
}

test "a device with a mouse doesn't show the button, even in a phone's size of window" {
  set_time_limit(120s)
  tab = open_stadium()
  tab.resize(390, 800)
  expect not tab.is_visible("Tap to start")
}
