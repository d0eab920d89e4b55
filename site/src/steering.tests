// The pointer, the keys and the toolbar all steer one voice, and can be used at once.
import random
import test_tabs { BrowserTab, css, wait }
import ./helpers {
  allow_sound, drag_finger_from, drag_from, note_sung, open_stadium, press_seat, touch_seat,
}
import ./rules/pitch { Note }
import ./rules/support/seats { east_seat, south_seat, west_seat }

with test_tabs

test "a drag goes on from where the arrows left the pitch, even past the end of the range" {
  set_time_limit(120s)
  tab = open_stadium()
  press_seat(tab, south_seat)
  for _ in 0..3 { tab.press("up") }

  drag_from(tab, south_seat, 0.1)
  expect note_sung(tab) == "F"

  drag_from(tab, south_seat, 20.0)
  tab.press("down")
  wait(1s)
  drag_from(tab, south_seat, 19.0)
  expect note_sung(tab) == "F♯"
}

test "a restart ends a finger's drag, and another finger can sing" {
  set_time_limit(120s)
  tab = open_stadium()
  allow_sound(tab)
  touch_seat(tab, east_seat)
  tab.click("Restart")
  expect note_sung(tab) is none
  expect tab.count(css(".rung")) == 0
  touch_seat(tab, west_seat, finger: 2)
  expect note_sung(tab) == "D"
}

// A finger or a key that's held through a restart is `spent` until it's let go.
type Grip = free | held | spent

type Step = finger | space | slide_up | slide_down | arrow_up | arrow_down | restart

// What a player is doing, and how many semitones above D that should have brought them.
data Player { finger: Grip = :free, space: Grip = :free, height: Int = 0, semitones: Int = 0 }

fn Player.act(edit self, tab: BrowserTab, step: Step) {
  match step {
    :finger => {
      if @finger == :free { touch_seat(tab, east_seat) } else { tab.finger_up() }
      @finger = if @finger == :free { :held } else { :free }
      @height = 0
    }
    :space => {
      if @space == :free { tab.key_down("space") } else { tab.key_up("space") }
      @space = if @space == :free { :held } else { :free }
    }
    :slide_up => @slide(tab, 2)
    :slide_down => @slide(tab, -2)
    :arrow_up => {
      tab.press("up")
      @semitones += 1
    }
    :arrow_down => {
      tab.press("down")
      @semitones -= 1
    }
    :restart => {
      tab.click("Restart")
      if @finger == :held { @finger = :spent }
      if @space == :held { @space = :spent }
      @semitones = 0
    }
  }
}

fn Player.slide(edit self, tab: BrowserTab, semitones: Int) {
  if @finger == :free { return }
  @height += semitones
  drag_finger_from(tab, east_seat, F64(@height))
  if @finger == :held { @semitones += semitones }
}

fn Player.expected_note(self) -> Str? {
  if @finger != :held and @space != :held { return none }
  Note.all[(Int(Note.d) + @semitones).floor_mod(12)].label
}

// Nine steps are too few to run out of breath or range.
test "any mix of controls sings the sum of their moves, for just as long as one is held" {
  set_time_limit(5m)
  var rng = random.new(each(1..=12)), player = Player {}
  tab = open_stadium()
  allow_sound(tab)
  player.act(tab, :finger)
  for _ in 0..9 {
    player.act(tab, Step.all[rng.below(Step.all.size)])
    expect note_sung(tab) == player.expected_note()
    if player.space != :held {
      expect tab.texts(css(".rung.current")).first() == player.expected_note()
    }
  }
}
