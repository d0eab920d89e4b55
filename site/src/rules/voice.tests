const alto = VocalRange { low: 5500, high: 6400 }

// A "#" for each tick that's sung, and a "." for each that isn't.
fn try_to_sing(edit voice: Voice, wanted: Pitch, ticks: Int) -> Text {
  var heard = ""
  for _ in 0..ticks {
    voice.sing(wanted)
    heard.add(if voice.sung is none { "." } else { "#" })
  }

  heard
}

test "a voice runs out of breath, and comes back only when it's full" {
  var voice = Voice(alto, 12, 6000)
  expect try_to_sing(edit voice, 6000, 20) == "###########....#####"
}

test "a short rest tops up the breath, and the voice can start again at once" {
  var voice = Voice(alto, 12, 6000)
  expect try_to_sing(edit voice, 6000, 9) == "#########"
  voice.rest()
  expect voice.breath == 8
  expect try_to_sing(edit voice, 6000, 8) == "#######."
}

test "a note that's out of reach costs no breath" {
  var voice = Voice(alto, 12, 6000)
  expect try_to_sing(edit voice, 6600, 3) == "..."
  expect voice.breath == 12
  voice.sing(6700)
  expect voice.sung == 5500
}

test "nobody holds a note for a whole lungful, or leaves their range" (wishes: List<Pitch?>) {
  var voice = Voice(alto, 4, 6000), held = 0
  for wish in wishes {
    if wish is some(wanted) { voice.sing(wanted) } else { voice.rest() }
    held = if voice.sung is none { 0 } else { held + 1 }
    expect held < 4
    if voice.sung is some(sung) { expect 5500 <= sung <= 6400 }
  }
}
