import ../rules/game { Game }
import ../rules/support/seats { east_seat }
import ./cues

const rate = 48_000.0
const d_hertz = 293.66

// Half a second of the left and right channels, after the cues have had that long to take effect.
fn listen(edit choir: Choir, given: [Cue]) -> (List<F64>, List<F64>) {
  choir.follow(given)
  var left = List<F64>(), right = List<F64>(), block = List.filled(256, F32(0.0))
  for count in 0..376 {
    choir.fill(edit block)
    if count < 188 { continue }
    for frame in block.chunks(2) {
      left.push(F64(frame[0]))
      right.push(F64(frame[1]))
    }
  }

  (left, right)
}

// The amplitude of one frequency in a sound.
fn strength(samples: [F64], frequency: F64) -> F64 {
  var across = 0.0, up = 0.0
  for index, sample in samples {
    angle = tau * frequency * F64(index) / rate
    across += sample * angle.cos()
    up += sample * angle.sin()
  }

  2.0 * across.hypot(up) / F64(samples.size)
}

test "a singer is heard at their pitch and on their side, until they stop" {
  var choir = Choir(rate, 1)
  (left, right) = listen(edit choir, [Cue { pitch: 6900, volume: 0.1, pan: 0.0 }])
  expect strength(left, 440.0) > 0.05
  expect strength(left, 415.3) < 0.003 and strength(left, 466.2) < 0.003
  expect right.all(sample => sample == 0.0)

  (after, _) = listen(edit choir, [Cue { pitch: none, volume: 0.1, pan: 0.0 }])
  expect after.all(sample => sample == 0.0)
}

test "six hundred on one note make that note, and don't clip" {
  var choir = Choir(rate, 600)
  (left, _) = listen(edit choir, List.filled(600, Cue { pitch: 5700, volume: 0.016, pan: 0.5 }))
  expect strength(left, 220.0) > 0.05
  expect strength(left, 220.0) > 10.0 * strength(left, 247.0)
  expect left.all(sample => sample.abs() < 0.9)
}

test "the leader stands out over a crowd that's on every pitch, from the leader's side" {
  var game = Game(7, :friendly), choir = Choir(rate, cues.singers)
  game.tick()
  (_, crowd_alone) = listen(edit choir, cues.of_game(game))
  expect crowd_alone.any(sample => sample > 0.1)

  game.move_to(east_seat)
  game.press()
  game.tick()
  (left, right) = listen(edit choir, cues.of_game(game))
  expect strength(right, d_hertz) > 5.0 * strength(crowd_alone, d_hertz)
  expect strength(right, d_hertz) > 2.0 * strength(left, d_hertz)
}

test "the fans who are heard are exactly those who are singing" {
  var game = Game(7, :friendly)
  for _ in 0..120 { game.tick() }

  expect cues.of_game(game)[..600].map(cue => cue.pitch)
    == game.crowd.fans.map(fan => fan.voice.sung)
}

test "a fan is heard from their own side, and louder once they're fervent" {
  var game = Game(7, :friendly)
  calm = cues.of_game(game)
  (east, west) = (calm[150..225], calm[450..525])
  expect east.all(cue => 0.75 < cue.pan < 1.0) and west.all(cue => 0.0 < cue.pan < 0.25)

  game.press()
  for _ in 0..20 { game.tick() }

  stirred = cues.of_game(game)
  expect game.crowd.fans.any(fan => fan.fervor > 0)
  for seat, fan in game.crowd.fans {
    expect (stirred[seat].volume > calm[seat].volume) == (fan.fervor > 0)
  }
}
