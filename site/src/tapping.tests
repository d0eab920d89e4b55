// These watch the page a tick at a time.
import test_tabs { BrowserTab, css, wait }
import ./helpers { allow_sound, clock, leaders_seat, open_tick_by_tick, press_seat, touch_seat }
import ./rules/support/seats { east_seat, north_seat }

with test_tabs

// In how many of the next ticks the leader is shown to be singing D.
fn ticks_sung(tab: BrowserTab, count: Int) -> Int {
  var sung = 0
  for _ in 0..count {
    wait(50ms)
    if tab.texts(css(".leader.singing text")) == ["D"] { sung += 1 }
  }

  sung
}

fn tap_seat(tab: BrowserTab, seat: Int) {
  press_seat(tab, seat)
  tab.pointer_up()
}

type Way = mouse | finger | interrupted_finger | space

test "a tap of any kind sings for ten ticks, and starts the clock" {
  set_time_limit(120s)
  tab = open_tick_by_tick()
  allow_sound(tab)
  way = each(Way.all)
  match way {
    :mouse => tap_seat(tab, east_seat)
    :finger | :interrupted_finger => {
      touch_seat(tab, east_seat)
      if way == :finger { tab.finger_up() } else { tab.cancel_touch() }
    }
    :space => tab.press("space")
  }

  expect tab.count(css(".rung")) == 0
  expect ticks_sung(tab, 10) == 10
  expect tab.attribute(css(".leader .gauge"), "stroke-dasharray") == "95 100"
  expect ticks_sung(tab, 10) == 0
  expect clock(tab) == "0:01"
}

test "a new press takes over at once, with ten ticks of its own" {
  set_time_limit(120s)
  tab = open_tick_by_tick()
  tab.key_down("space")
  expect ticks_sung(tab, 15) == 15
  tap_seat(tab, north_seat)
  tab.key_up("space")
  expect ticks_sung(tab, 4) == 4
  tap_seat(tab, east_seat)
  expect leaders_seat(tab) == east_seat
  expect ticks_sung(tab, 15) == 10
}

test "a held key's repeats neither lengthen its note nor begin one in a new game" {
  set_time_limit(120s)
  tab = open_tick_by_tick()
  tab.key_down("space")
  expect ticks_sung(tab, 40) == 40
  tab.key_repeat("space")
  tab.key_up("space")
  expect ticks_sung(tab, 5) == 0

  tab.key_down("space")
  tab.click("Restart")
  tab.key_repeat("space")
  expect ticks_sung(tab, 5) == 0
}

test "a new game, or losing the focus, ends a tap's note" {
  set_time_limit(120s)
  tab = open_tick_by_tick()
  tap_seat(tab, north_seat)
  expect ticks_sung(tab, 2) == 2
  if each(true, false) { tab.click("Restart") } else { tab.focus("Restart") }
  expect ticks_sung(tab, 10) == 0
}
