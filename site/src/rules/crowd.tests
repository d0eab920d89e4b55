fn after(ticks: Int, call: Call?) -> Crowd {
  var crowd = Crowd(7, 200)
  for _ in 0..ticks { crowd.tick(call) }
  crowd
}

// How many fans have the same note in mind as the next seat does.
fn agreements(crowd: Crowd) -> Int {
  notes = crowd.fans.map(fan => pitch.note_of(fan.voice.wanted))
  List.filled_by(599, seat => seat).count(seat => notes[seat] == notes[seat + 1])
}

test "a seed always brings the same crowd, and another seed doesn't" {
  expect Crowd(7, 200).fans == Crowd(7, 200).fans
  expect Crowd(7, 200).fans != Crowd(8, 200).fans
}

test "a crowd begins on hundreds of separate pitches" {
  expect Set.of(after(1, none).fans.filter_map(fan => fan.voice.sung)).size > 400
}

test "left alone, neighbors gather in camps" {
  expect agreements(after(0, none)) < 80
  expect agreements(after(300, none)) > 200
}

test "the leader stirs the fans nearby, and not those across the field" {
  crowd = after(20, Call { seat: 30, pitch: 6000 })
  expect crowd.fans[0..75].count(fan => fan.fervor > 0) >= 8
  expect crowd.fans[300..375].all(fan => fan.fervor == 0)
}

test "every fan stops for breath within eight seconds, and nobody leaves their range" {
  var crowd = Crowd(7, 200), has_stopped = List.filled(600, false)
  for tick in 0..160 {
    crowd.tick(Call { seat: 30, pitch: 6000 + 10 * tick })
    for seat, fan in crowd.fans {
      if fan.voice.sung is some(sung) {
        expect fan.voice.range.low <= sung <= fan.voice.range.high and fan.voice.breath > 0
      } else {
        has_stopped[seat] = true
      }
    }
  }

  expect not has_stopped.has(false)
}
