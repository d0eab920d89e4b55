import test_tabs { css, wait }
import ./helpers { clock, note_sung, open_stadium, press_seat }
import ./rules/crowd { Crowd }
import ./rules/support/seats { north_seat }

with test_tabs

test "a shared link brings the same crowd and fixture" {
  set_time_limit(120s)
  tab = open_stadium()
  tab.click("Derby")
  expect tab.count(css(".rival")) == 4
  tab.click("Share crowd 7")
  expect tab.copied()?.ends_with("/?crowd=7&match=derby") == true
  tab.reload()
  expect tab.is_visible("Share crowd 7") and tab.attribute("Derby", "aria-pressed") == "true"
  expect tab.count(css(".rival")) == 4
}

test "a new crowd has a new address, and a garbled address is mended" {
  set_time_limit(120s)
  tab = open_stadium("/?crowd=lots&match=chess")
  first = tab.address()
  expect first.ends_with("&match=friendly") and not first.contains("lots")
  tab.click("New crowd")
  expect tab.address() != first
}

test "a new crowd is the one that its address brings back" {
  set_time_limit(120s)
  tab = open_stadium("/?crowd=7&match=derby")
  first_rival = css(".wheel + .rival")
  before = tab.attribute(first_rival, "transform")
  tab.click("New crowd")
  after = tab.attribute(first_rival, "transform")
  expect after != before
  tab.reload()
  expect tab.attribute(first_rival, "transform") == after
}

test "restarting resets the clock and hands the keys back, but the same fixture again doesn't" {
  set_time_limit(120s)
  tab = open_stadium()
  press_seat(tab, north_seat)
  wait(2300ms)
  tab.pointer_up()
  tab.click("Friendly")
  expect clock(tab) == "0:02"
  tab.click("Restart")
  expect clock(tab) == "0:00"
  tab.key_down("space")
  expect note_sung(tab) == "D"

  // Leaving the stadium ends the note, though the key is still down.
  tab.focus("Restart")
  expect note_sung(tab) is none
}

test "a rival's marker shows when they've been won over" {
  set_time_limit(120s)
  tab = open_stadium("/?crowd=7&match=league")
  expect tab.count(css(".rival")) == 2 and tab.count(css(".rival.loyal")) == 0
  press_seat(tab, Crowd(7, :league).rivals.keys()[0])
  for _ in 0..11 { tab.press("up") }

  wait(2s)
  for _ in 0..11 { tab.press("down") }

  wait(2s)
  expect tab.count(css(".rival.loyal")) == 1
}

test "a click or a tap on any button of the toolbar hands the keys back" {
  set_time_limit(120s)
  tab = open_stadium()
  is_finger = each(false, true)
  labels = tab.texts(css("header button"))
  expect labels.size == 7
  if is_finger { tab.resize(390, 800) }

  // The difficulty that's already chosen comes first, and New crowd relabels the share button.
  for label in labels.sorted_by(it => it == "New crowd") {
    if is_finger { tab.tap(label) } else { tab.click(label) }
    expect tab.is_focused(css(".stadium"))
  }
}

test "Space sings after a click on the sound button, and works the button after Tab" {
  set_time_limit(120s)
  tab = open_stadium()
  tab.click("Sound on")
  tab.key_down("space")
  expect note_sung(tab) == "D"
  tab.key_up("space")
  expect tab.is_visible("Sound off")

  tab.press("shift+tab")
  tab.press("space")
  expect tab.is_focused("Sound on")
  wait(200ms)
  expect not tab.is_visible(css(".leader.singing"))
}

test "the sound and share buttons keep the focus when they're worked by either key" {
  set_time_limit(120s)
  tab = open_stadium()
  key = each("space", "enter")
  tab.press_in("Share crowd 7", key)
  expect tab.copied() is not none and tab.is_focused("Share crowd 7")
  tab.press_in("Sound on", key)
  expect tab.is_focused("Sound off")
}
