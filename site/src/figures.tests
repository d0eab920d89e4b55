// These read back what the page shows, and compare it with a count of the same crowd made here.
import test_tabs { BrowserTab, css, wait }
import ./colors
import ./helpers {
  clock, open_before_first_tick, open_stadium, press_seat, scoreboard, shirt_at, total_line,
}
import ./rules/crowd { Crowd }
import ./rules/fan { Fan }
import ./rules/game { Game }
import ./rules/seating { places }
import ./rules/support/seats { east_seat, north_seat }
import ./rules/voice { Voice }

with test_tabs

const names = ["C", "C♯", "D", "E♭", "E", "F", "F♯", "G", "A♭", "A", "B♭", "B"]

fn singers(fans: [Fan], note: Int) -> Int {
  fans.count(fan => fan.voice.sung is some(sung) and (sung + 50) / 100 % 12 == note)
}

fn camp_texts(fans: [Fan]) -> List<Text> {
  List.filled_by(12, note => "{names[note]} {singers(fans, note)}")
}

// Opens the page for about eight seconds, and finds the tick of the same crowd that its camps show.
fn open_beside_model() -> (BrowserTab, List<Fan>) {
  tab = open_stadium()
  wait(7s)
  shown = tab.texts(css(".camps li"))
  var game = Game(7, :friendly)
  for tick in 1..=170 {
    game.tick()
    if tick >= 150 and camp_texts(game.crowd.fans) == shown { return (tab, game.crowd.fans) }
  }

  panic("the camps that are shown aren't this crowd's")
}

test "the camps and the silent add up to the attendance" {
  set_time_limit(120s)
  (tab, fans) = open_beside_model()
  silent = fans.count(fan => fan.voice.sung is none)
  out_of_reach = fans.count(fan => fan.voice.silence == :out_of_reach)
  expect silent > 50 and out_of_reach > 0
  expect total_line(tab)
    == "{600 - silent} singing + {silent - out_of_reach} out of breath + {out_of_reach} can't reach = 600 fans"
  expect tab.texts(css(".camps .yours b")) == ["D"]

  heights = tab.bounding_boxes(css(".camps i")).map(box => box.height)
  expect heights == List.filled_by(12, note => F64(max(2, singers(fans, note) * 70 / 150)))
}

test "the line under the camps says why fans are silent, in the tick that's on show" {
  set_time_limit(120s)
  tab = open_before_first_tick("/?crowd=12")
  expect total_line(tab) == "0 singing + 0 out of breath + 0 can't reach + 600 resting = 600 fans"
  wait(50ms)
  expect total_line(tab) == "596 singing + 3 out of breath + 1 can't reach = 600 fans"
  wait(200ms)
  tab.set_frame_rate(4)
  wait(19750ms)
  expect total_line(tab) == "476 singing + 95 out of breath + 29 can't reach = 600 fans"
}

test "a reason shows even when it's nobody's" {
  set_time_limit(120s)
  tab = open_before_first_tick("/?crowd=7")
  wait(50ms)
  expect total_line(tab) == "593 singing + 7 out of breath + 0 can't reach = 600 fans"
}

test "each stand shows its own largest camp" {
  set_time_limit(120s)
  (tab, fans) = open_beside_model()
  for stand in 0..8 {
    sizes = List.filled_by(12, note => singers(fans[stand * 75..stand * 75 + 75], note))
    most = sizes.max() else 0
    banner = ".banner:nth-of-type({stand + 1})"
    expect tab.texts(css("{banner} tspan")) == ["{names[sizes.find(most) else 0]} {most}"]
    expect tab.attribute(css("{banner} .filled"), "stroke-dasharray") == "{most} 75"
    expect tab.attribute(css("{banner} .filled"), "pathLength") == "{(sizes.sum() * 4 + 4) / 5}"
  }
}

test "a stand with no singers shows its name alone, and an empty meter" {
  set_time_limit(120s)
  tab = open_before_first_tick("/?crowd=12")
  north = ".banner:nth-of-type(1)"
  expect tab.texts(css("{north} text")) == ["North"]
  expect tab.is_visible(css("{north} .rail")) and not tab.is_visible(css("{north} .filled"))
  expect tab.attribute(css(north), "style") == "color: rgb(52, 61, 84);"

  wait(1s)
  expect tab.texts(css("{north} text")) == ["North A 11"]
  expect tab.is_visible(css("{north} .filled"))
  expect tab.attribute(css(north), "style") == "color: rgb(146, 114, 255);"
}

test "a singer is painted in the color of their pitch, and a winded fan in gray" {
  set_time_limit(120s)
  (tab, fans) = open_beside_model()
  var winded = 0, singing = 0
  for seat in 0..600 by 7 {
    voice = fans[seat].voice

    // These leave out anyone who has only just stopped or started, and so is still fading.
    if voice.is_winded and voice.breath >= 25 {
      expect shirt_at(tab, seat) == (52, 61, 84)
      winded += 1
    } else if voice.sung is some(sung) and voice.breath <= voice.lungful - 5 {
      color = colors.of_pitch(sung)
      expect shirt_at(tab, seat) == (Int(color.red()), Int(color.green()), Int(color.blue()))
      singing += 1
    }
  }

  expect winded >= 5 and singing >= 40
}

test "the clock starts at the first note, and stops while the tab is hidden" {
  set_time_limit(120s)
  tab = open_stadium()
  wait(3s)
  expect scoreboard(tab)[..2] == ["0/8", "0:00"]
  press_seat(tab, north_seat)
  wait(1s)
  tab.pointer_up()
  wait(1300ms)
  tab.hide()
  wait(1m)
  tab.show()
  wait(1s)
  expect clock(tab) == "0:03"
}

test "the wheel's spokes add up to the camps, and its needle points at the leader's note" {
  set_time_limit(120s)
  (tab, fans) = open_beside_model()
  for note in 0..12 {
    var total = 0.0
    for offset in -2..=2 {
      spoke = css(".spoke[transform='rotate({(note * 30 + offset * 6).floor_mod(360)})']")
      length = tab.attribute(spoke, "height")?.to_float() else panic("a spoke has a height")
      total += (length / 3.8).powi(2).round()
    }

    expect total == F64(singers(fans, note))
  }

  expect tab.attribute(css(".needle"), "transform") == "rotate(60)"
}

test "the river has each camp's size at every half second, and empties at a restart" {
  set_time_limit(120s)
  tab = open_stadium()
  wait(1300ms)
  var game = Game(7, :friendly), tops = List<Text>(), bottoms = List<Text>()
  for sample in 0..4 {
    for _ in 0..10 { game.tick() }

    fans = game.crowd.fans
    top = fans.count(fan => fan.voice.sung is none) / 2 + singers(fans, 0) + singers(fans, 1)
    tops.push("{sample},{top}")
    bottoms.push("{sample},{top + singers(fans, 2)}")
  }

  band_of_d = css(".river polygon[fill='#ffb42eff']")
  expect tab.attribute(band_of_d, "points") == (tops + bottoms.reversed()).join(" ")
  tab.click("Restart")
  expect tab.attribute(css(".river"), "viewBox") == "0 0 1 600"
}

test "the ladder's bars count the singers inside the leader's circle" {
  set_time_limit(120s)
  (tab, fans) = open_beside_model()
  press_seat(tab, east_seat)
  expect tab.attribute(css(".earshot"), "r") == "125"
  var inside = List<Fan>()
  for seat, fan in fans {
    if places[seat].point.distance_to(places[east_seat].point) <= 125.0 { inside.push(fan) }
  }

  // The rungs go up from the A♭ below the leader's D.
  for note in 0..12 {
    bar = ".rung:nth-child({(note + 4) % 12 + 1}) i"
    expect tab.attribute(css(bar), "style") == "width: {singers(inside, note)}%;"
  }
}

fn badge_style(voice: Voice) -> Text {
  color = colors.of_pitch(voice.sung else return "color: rgb(52, 61, 84);")
  "color: rgb({color.red()}, {color.green()}, {color.blue()});"
}

test "a rival's badge has the color of what they sing, and is gray while they're silent" {
  set_time_limit(120s)
  tab = open_before_first_tick("/?crowd=4242&match=derby")
  var game = Game(4242, :derby), gray = List<Int>()
  for tick in 10..=130 by 10 {
    wait(500ms)
    while game.age < tick { game.tick() }

    for seat, _ in game.crowd.rivals {
      point = places[seat].point
      badge = css(".rival[transform='translate({point.x.round()} {point.y.round()})']")
      expect tab.attribute(badge, "style") == badge_style(game.crowd.fans[seat].voice)
    }

    if tick is 40 | 80 | 130 { gray.push(tab.count(css(".rival.silent"))) }
  }

  expect gray == [0, 1, 0]
}

test "a rival's marker shows when they've been won over" {
  set_time_limit(120s)
  tab = open_stadium("/?crowd=7&match=league")
  expect tab.count(css(".rival")) == 2 and tab.count(css(".rival.loyal")) == 0
  press_seat(tab, Crowd(7, :league).rivals.keys()[0])
  for _ in 0..11 { tab.press("up") }

  wait(2s)
  for _ in 0..11 { tab.press("down") }

  wait(2s)
  expect tab.count(css(".rival.loyal")) == 1
}
