const alto = VocalRange { low: 5500, high: 6400 }

// A "#" for each tick that's sung, and a "." for each that isn't.
fn try_to_sing(edit voice: Voice, wanted: Pitch, ticks: Int) -> Text {
  var heard = ""
  for _ in 0..ticks {
    voice.sing(wanted)
    heard.add(if voice.sung is none { "." } else { "#" })
  }

  heard
}

test "a voice runs out of breath, and comes back only when it's full" {
  var voice = Voice(alto, 12, 6000)
  expect try_to_sing(edit voice, 6000, 20) == "###########....#####"
}

test "a short rest tops up the breath, and the voice can start again at once" {
  var voice = Voice(alto, 12, 6000)
  expect try_to_sing(edit voice, 6000, 9) == "#########"
  voice.rest()
  expect voice.breath == 8
  expect try_to_sing(edit voice, 6000, 8) == "#######."
}

test "a note that's out of reach costs no breath" {
  var voice = Voice(alto, 12, 6000)
  expect try_to_sing(edit voice, 6600, 3) == "..."
  expect voice.breath == 12
  voice.sing(6700)
  expect voice.sung == 5500
}

test "nobody holds a note for a whole lungful, or leaves their range" (wishes: List<Pitch?>) {
  var voice = Voice(alto, 4, 6000), held = 0
  for wish in wishes {
    if wish is some(wanted) { voice.sing(wanted) } else { voice.rest() }
    held = if voice.sung is none { 0 } else { held + 1 }
    expect held < 4
    if voice.sung is some(sung) { expect 5500 <= sung <= 6400 }
  }
}

test "a voice is out of breath from the tick that empties its lungs through the one that fills them" {
  var voice = Voice(VocalRange { low: 4000, high: 8000 }, 60, 6000)
  for tick in 1..=73 {
    voice.sing(6000)
    expect voice.silence == (if tick is 60..=72 { :out_of_breath } else { none })
  }
}

test "a voice can't reach a note only if it has no octave of it" {
  var voice = Voice(VocalRange { low: 4900, high: 5900 }, 60, 6000)
  voice.sing(6000)
  expect voice.silence == :out_of_reach
  voice.sing(6200)
  expect voice.silence is none and voice.sung == 5000
}

test "a winded voice is out of breath until it's full, even if it rests or can't reach its note" {
  (wish, afterward) = each<(Pitch?, Silence)>((6600, :out_of_reach), (none, :resting))
  var voice = Voice(alto, 12, 6000)
  expect try_to_sing(edit voice, 6000, 12) == "###########."
  for tick in 1..=4 {
    if wish is some(wanted) { voice.sing(wanted) } else { voice.rest() }
    expect voice.silence == (if tick <= 3 { :out_of_breath } else { afterward })
  }
}

test "a voice that isn't trying is resting, even if it couldn't reach its last note" {
  var voice = Voice(alto, 12, 6600)
  expect voice.silence == :resting
  voice.sing(6600)
  voice.rest()
  expect voice.silence == :resting
}
