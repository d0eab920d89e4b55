// What the toolbar's buttons do to the game, the sound and the focus.
import test_tabs { css, wait }
import ./helpers { clock, note_sung, open_stadium, press_seat }
import ./rules/support/seats { north_seat }

with test_tabs

test "restarting resets the clock and hands the keys back, but the same difficulty again doesn't" {
  set_time_limit(120s)
  tab = open_stadium()
  press_seat(tab, north_seat)
  wait(2300ms)
  tab.pointer_up()
  tab.click("Friendly")
  expect clock(tab) == "0:02"
  tab.click("Restart")
  expect clock(tab) == "0:00"
  tab.key_down("space")
  expect note_sung(tab) == "D"

  // Leaving the stadium ends the note, though the key is still down.
  tab.focus("Restart")
  expect note_sung(tab) is none
}

test "a click or a tap on any button of the toolbar hands the keys back" {
  set_time_limit(120s)
  tab = open_stadium()
  is_finger = each(false, true)
  labels = tab.texts(css("header button"))
  expect labels.size == 7
  if is_finger { tab.resize(390, 800) }

  // The difficulty that's already chosen comes first, and New crowd relabels the share button.
  for label in labels.sorted_by(it => it == "New crowd") {
    if is_finger { tab.tap(label) } else { tab.click(label) }
    expect tab.is_focused(css(".stadium"))
  }
}

test "a new page's sound is on, and no note turns it back on once it has been turned off" {
  set_time_limit(120s)
  tab = open_stadium()
  expect tab.is_visible("Sound on")
  press_seat(tab, north_seat)
  wait(1s)
  tab.pointer_up()
  tab.click("Sound on")
  press_seat(tab, north_seat)
  expect note_sung(tab) == "D"
  tab.pointer_up()
  tab.click("Sound off")
  expect tab.is_enabled("Sound on")

  tab.click("Sound on")
  tab.reload()
  expect tab.is_visible("Sound on")
}

test "Space sings after a click on the sound button, and works the button after Tab" {
  set_time_limit(120s)
  tab = open_stadium()
  tab.click("Sound on")
  tab.key_down("space")
  expect note_sung(tab) == "D"
  tab.key_up("space")
  expect tab.is_visible("Sound off")

  tab.press("shift+tab")
  tab.press("space")
  expect tab.is_focused("Sound on")
  wait(200ms)
  expect not tab.is_visible(css(".leader.singing"))
}

test "the sound and share buttons keep the focus when they're worked by either key" {
  set_time_limit(120s)
  tab = open_stadium()
  key = each("space", "enter")
  tab.press_in("Share crowd 7", key)
  expect tab.copied() is not none and tab.is_focused("Share crowd 7")
  tab.press_in("Sound on", key)
  expect tab.is_focused("Sound off")
}
