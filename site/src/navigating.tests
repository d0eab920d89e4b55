// The address and a shared link name the game that's on show.
import random
import test_tabs { BrowserTab, css, wait }
import ./helpers { clock, leaders_seat, open_stadium }

with test_tabs

fn share_button(tab: BrowserTab) -> Text { tab.texts(css(".tools button"))[2] }

// The address and a copied link both name the crowd and the difficulty that are on show.
fn expect_true_links(tab: BrowserTab) {
  seed = share_button(tab).replace("Share crowd ", "")
  difficulty = tab.texts(css("[aria-pressed=true]"))[0].lower_ascii()
  wanted = "/?crowd={seed}&match={difficulty}"
  expect tab.address().cut('#').0 == wanted
  tab.set_clipboard("")
  tab.click(share_button(tab))
  expect tab.copied()?.cut('#').0.ends_with(wanted) == true
}

test "a shared link brings the same crowd and difficulty" {
  set_time_limit(120s)
  tab = open_stadium()
  tab.click("Derby")
  expect tab.count(css(".rival")) == 4
  tab.click("Share crowd 7")
  expect tab.copied()?.ends_with("/?crowd=7&match=derby") == true
  tab.reload()
  expect tab.is_visible("Share crowd 7") and tab.attribute("Derby", "aria-pressed") == "true"
  expect tab.count(css(".rival")) == 4
}

test "a new crowd has a new address, and a garbled address is mended" {
  set_time_limit(120s)
  tab = open_stadium("/?crowd=lots&match=chess")
  first = tab.address()
  expect first.ends_with("&match=friendly") and not first.contains("lots")
  tab.click("New crowd")
  expect tab.address() != first
}

test "a new crowd is the one that its address brings back" {
  set_time_limit(120s)
  tab = open_stadium("/?crowd=7&match=derby")
  first_rival = css(".wheel + .rival")
  before = tab.attribute(first_rival, "transform")
  tab.click("New crowd")
  after = tab.attribute(first_rival, "transform")
  expect after != before
  tab.reload()
  expect tab.attribute(first_rival, "transform") == after
}

test "an address keeps a seed from 1 to 99999, and gets a new one in place of any other" {
  set_time_limit(120s)
  tab = open_stadium("/?crowd=99999&match=league")
  expect tab.address() == "/?crowd=99999&match=league" and tab.is_visible("Share crowd 99999")
  tab.visit("/?crowd=1")
  expect tab.address() == "/?crowd=1&match=friendly"

  tab.visit("/?crowd=100000&match=derby")
  seed = share_button(tab).replace("Share crowd ", "").to_int()
  expect seed is some(1..=99999) and tab.attribute("Derby", "aria-pressed") == "true"
  expect_true_links(tab)
}

// An address that gains a # part gives Back and Forward somewhere to go within the page.
test "after Back and Forward the same Derby goes on, and the address and the link name it" {
  set_time_limit(120s)
  tab = open_stadium("/?crowd=12&match=friendly")
  tab.visit("/?crowd=12&match=friendly#top")
  tab.click("Derby")
  tab.click("New crowd")
  derby = share_button(tab)
  tab.press("space")
  wait(2s)
  tab.back()
  wait(1s)
  expect clock(tab) == "0:03" and tab.is_visible(derby) and tab.is_focused(css(".stadium"))
  expect_true_links(tab)

  tab.forward()
  wait(1s)
  expect clock(tab) == "0:04" and tab.is_visible(derby)
  expect_true_links(tab)

  tab.back()
  tab.reload()
  expect tab.is_visible(derby) and tab.attribute("Derby", "aria-pressed") == "true"
}

type Step = fragment | back | forward | new_crowd | friendly | derby

// `place` counts the entries behind this one, so that Back never leaves the page.
data Walk { place: Int = 0, last_place: Int = 0 }

fn Walk.go(edit self, tab: BrowserTab, step: Step) {
  match step {
    :fragment => {
      @place += 1
      @last_place = @place
      tab.visit("{tab.address().cut('#').0}#part{@place}")
    }
    :back => if @place > 0 {
      @place -= 1
      tab.back()
    }
    :forward => if @place < @last_place {
      @place += 1
      tab.forward()
    }
    :new_crowd => tab.click("New crowd")
    :friendly => tab.click("Friendly")
    :derby => tab.click("Derby")
  }
}

test "after any mix of moves, the address and the link name the game, which only a button ends" {
  set_time_limit(5m)
  var rng = random.new(each(1..=4)), walk = Walk {}
  tab = open_stadium()
  for _ in 0..2 { walk.go(tab, :fragment) }

  for _ in 0..12 {
    step = Step.all[rng.below(Step.all.size)]
    tab.press_in(css(".stadium"), "left")
    game = (share_button(tab), leaders_seat(tab))
    walk.go(tab, step)
    if step is :fragment | :back | :forward {
      expect (share_button(tab), leaders_seat(tab)) == game
    }

    expect_true_links(tab)
  }
}
