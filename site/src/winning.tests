// A win, its result and the best times.
import test_tabs { BrowserTab, css, wait }
import ./helpers { clock, open_stadium, play_to_win, scoreboard }

with test_tabs

fn shows_focus(tab: BrowserTab) -> Bool { tab.is_visible(css(".stadium:focus-visible .earshot")) }

// Reads the help for longer than a hold lasts. The note ends as the focus leaves, so it's begun
// again.
fn read_help_in_hold(tab: BrowserTab) {
  lap = tab.attribute(css(".lap"), "stroke-dasharray")
  tab.key_up("space")
  tab.click("How to play")
  wait(5s)
  tab.press("escape")
  expect tab.attribute(css(".lap"), "stroke-dasharray") == lap
  expect not tab.is_visible(css(".result"))
  tab.key_down("space")
}

// Also checks that the focus shows at every stage: singing, winded, holding and won.
fn win_with_pauses(tab: BrowserTab) {
  var pauses = 0
  _ = play_to_win(tab, () => {
    expect shows_focus(tab)
    if tab.count(css(".lap")) == 1 {
      read_help_in_hold(tab)
      pauses += 1
    }
  })

  expect shows_focus(tab) and pauses > 0
}

test "following the coach wins, stops the clock and sets a record that lasts" {
  set_time_limit(8m)
  tab = open_stadium("/?crowd=12")
  tab.resize(420, 800)  // A small window is quicker to paint.
  win_with_pauses(tab)
  [stands, time, best] = scoreboard(tab) else panic("there are three figures")
  note = tab.texts(css(".camps .yours b"))[0]
  expect stands == "8/8" and tab.count(css(".banner.carried")) == 8
  expect tab.attribute(css(".lap"), "stroke-dasharray") == "60 60"
  expect tab.is_visible("You brought all eight stands to {note} in {time}.")
  expect best == time
  wait(2s)
  expect clock(tab) == time

  tab.key_up("space")
  tab.click("How to play")
  expect tab.has_text(css("dialog"), "After a win you can teach a chant")
  tab.press("escape")
  tab.click("Take on the League")
  expect scoreboard(tab) == ["0/8", "0:00", "–"]
  expect not tab.is_visible(css(".result"))
  tab.visit("/?crowd=3&match=friendly")
  expect scoreboard(tab) == ["0/8", "0:00", time]
}

test "a Derby's winner is offered another crowd, which a double click begins" {
  set_time_limit(8m)
  tab = open_stadium("/?crowd=12&match=derby")
  tab.resize(420, 800)  // A small window is quicker to paint.
  win_with_pauses(tab)
  tab.key_up("space")
  time = clock(tab)
  expect tab.texts(css(".result button")) == ["How to play", "Lead another crowd"]

  tab.double_click("Lead another crowd")
  wait(2s)
  expect tab.address().ends_with("&match=derby") and not tab.address().contains("crowd=12&")
  expect scoreboard(tab) == ["0/8", "0:00", time]
  expect tab.count(css(".rival")) == 4 and tab.is_focused(css(".stadium"))
}

test "a best time that the browser has kept shows at its own difficulty" {
  set_time_limit(120s)
  tab = open_stadium()
  tab.store(:local, "records", `{"fewest_ticks":{"friendly":1300,"league":700,"derby":2420}}`)
  tab.reload()
  for (difficulty, best) in [("Friendly", "1:05"), ("League", "0:35"), ("Derby", "2:01")] {
    tab.click(difficulty)
    expect scoreboard(tab)[2] == best
  }
}
