import ./vocal_range { VocalRange }

fn fan_on(wanted: Pitch, low: Pitch = 5000, high: Pitch = 6500) -> Fan {
  Fan { voice: Voice(VocalRange { low, high }, 1000, wanted), ear: 200 }
}

fn leader_on(sung: Pitch) -> Sound {
  Sound { pitch: sung, fervor: 1000, strength: 30, is_leader: true }
}

fn after(take fan: Fan, ticks: Int, heard: [Sound]) -> Fan {
  for _ in 0..ticks { fan.join_in(heard) }
  fan
}

test "a fan who hears nobody settles on the nearest note" {
  expect after(fan_on(6030), 20, []).voice.sung == 6000
}

test "a close singer pulls a fan, from above or below, and one a cent further off doesn't" {
  expect after(fan_on(6000), 1, [Sound { pitch: 6200 }]).voice.sung == 6002
  expect after(fan_on(6000), 1, [Sound { pitch: 5800 }]).voice.sung == 5998
  expect after(fan_on(6000), 200, [leader_on(6201)]).voice.sung == 6000
}

test "far singers make no difference beside a close one" (own: Pitch, others: List<Sound>) {
  close = Sound { pitch: pitch.slide(own, 6000, 150), fervor: 300 }
  far = others.filter(sound => 200 < (sound.pitch - own).floor_mod(1200) < 1000)
  expect after(fan_on(own), 1, far + [close]) == after(fan_on(own), 1, [close])
}

test "a fan between two camps goes with the more fervent one" {
  heard = [Sound { pitch: 5850 }, Sound { pitch: 5850 }, Sound { pitch: 6200, fervor: 500 }]
  expect after(fan_on(6000), 200, heard).voice.sung == 6200
}

test "a fan takes the leader's own octave, or else the nearest one in reach" {
  expect after(fan_on(5100), 1, [leader_on(6300)]).voice.sung == 6300
  expect after(fan_on(5100), 1, [leader_on(7500)]).voice.sung == 6300
  expect after(fan_on(6300), 1, [leader_on(3900)]).voice.sung == 5100
}

test "a fan takes the octave of whoever pulls hardest, wherever they come in the list" {
  (low, high) = (Sound { pitch: 5100 }, Sound { pitch: 6300, fervor: 200 })
  heard = each([high, low, low], [low, high, low], [low, low, high])
  expect after(fan_on(5100), 1, heard).voice.sung == 6300
}

test "a singer changes octave at once for the leader, and for a neighbor only after a rest" {
  var singer = after(fan_on(5100), 1, [])
  neighbor = Sound { pitch: 6300, fervor: 900, strength: 10 }
  expect after(singer, 1, [leader_on(6300)]).voice.sung == 6300
  expect after(singer, 50, [neighbor]).voice.sung == 5100
  singer.voice.rest()
  expect after(singer, 1, [neighbor]).voice.sung == 6300
}

test "a singer who's pulled past the end of their range goes on an octave away" {
  singer = after(fan_on(6500), 1, [])
  expect after(singer, 1, [Sound { pitch: 6600 }]).voice.sung == 5302
}

test "a fan who's led out of reach goes quiet, and comes back when the note does" {
  quiet = after(fan_on(6500, low: 5800), 100, [leader_on(6700)])
  expect quiet.voice.wanted == 6700 and quiet.voice.sung is none
  expect after(quiet, 100, [leader_on(6500)]).voice.sung == 6500
}

test "fervor is caught only on the same note, is weaker at second hand, and fades" {
  expect after(fan_on(6000), 5, [leader_on(6200)]).fervor == 0
  fervent = after(fan_on(6000), 100, [leader_on(6000)])
  expect fervent.fervor == 920
  expect after(fervent, 200, []).fervor == 0
}

test "a chanter goes straight to each pitch, in an octave that they can reach, whoever pulls" {
  var chanter = fan_on(5600, low: 4900, high: 5900), sung = List<Pitch?>()
  for part in [6200, 6500, 6000] {
    chanter.chant(part, [leader_on(part - 100)])
    sung.push(chanter.voice.sung)
  }

  expect sung == [5000, 5300, none]
}

test "a chanter breathes in during the rest, and then goes on from the pitch that they last wanted" {
  var chanter = fan_on(5600)
  for _ in 0..15 { chanter.chant(6200, []) }
  chanter.chant(none, [leader_on(6300)])
  expect chanter.voice.sung is none and chanter.voice.breath == 990
  expect after(chanter, 1, []).voice.sung == 6200
}

test "a chanter catches fervor and loses it as anyone does" {
  var chanter = fan_on(6000)
  for _ in 0..100 { chanter.chant(6000, [leader_on(6000)]) }
  expect chanter.fervor == 920
  for _ in 0..100 { chanter.chant(6000, []) }
  expect chanter.fervor == 0
}
