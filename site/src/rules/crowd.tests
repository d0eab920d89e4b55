fn after(ticks: Int, call: Call?) -> Crowd {
  var crowd = Crowd(7, :friendly)
  for _ in 0..ticks { crowd.tick(call) }
  crowd
}

// How many fans have the same note in mind as the next seat does.
fn agreements(crowd: Crowd) -> Int {
  notes = crowd.fans.map(fan => pitch.note_of(fan.voice.wanted))
  List.filled_by(599, seat => seat).count(seat => notes[seat] == notes[seat + 1])
}

test "a seed always brings the same crowd, and another seed doesn't" {
  expect Crowd(7, :friendly).fans == Crowd(7, :friendly).fans
  expect Crowd(7, :friendly).fans != Crowd(8, :friendly).fans
}

test "a crowd begins on hundreds of separate pitches" {
  expect Set.of(after(1, none).fans.filter_map(fan => fan.voice.sung)).size > 400
}

test "left alone, neighbors gather in camps" {
  expect agreements(after(0, none)) < 80
  expect agreements(after(300, none)) > 200
}

test "the leader's first tick stirs just the fans who are nearby and on the note" {
  before = after(0, none)
  expected = seating.seats_within(125.0, 30)
    .filter(seat => pitch.interval(before.fans[seat].voice.wanted, 6000).abs() <= 70)
  expect not expected.is_empty()
  for seat, fan in after(1, Call { seat: 30, pitch: 6000 }).fans {
    expect (fan.fervor > 0) == expected.has(seat)
  }
}

test "each fan hears just what was sung nearby in the tick before, whatever their seat's number" {
  before = after(40, Call { seat: 30, pitch: 6000 })
  var crowd = copy before
  crowd.tick(Call { seat: 30, pitch: 6040 })
  for seat, place in seating.places {
    var heard = List<Sound>()
    for other, fan in before.fans {
      sung = fan.voice.sung else continue
      if other != seat and seating.places[other].point.distance_to(place.point) <= 58.0 {
        heard.push(Sound { pitch: sung, fervor: fan.fervor, strength: 1 })
      }
    }

    if seating.places[30].point.distance_to(place.point) <= 125.0 {
      heard.push(Sound { pitch: 6040, fervor: 1000, strength: 30, is_leader: true })
    }

    var expected = copy before.fans[seat]
    expected.join_in(heard)
    expect crowd.fans[seat] == expected
  }
}

test "every fan stops for breath within eight seconds, and nobody leaves their range" {
  var crowd = Crowd(7, :friendly), has_stopped = List.filled(600, false)
  for tick in 0..160 {
    crowd.tick(Call { seat: 30, pitch: 6000 + 10 * tick })
    for seat, fan in crowd.fans {
      if fan.voice.sung is some(sung) {
        expect fan.voice.range.low <= sung <= fan.voice.range.high and fan.voice.breath > 0
      } else {
        has_stopped[seat] = true
      }
    }
  }

  expect not has_stopped.has(false)
}

test "each difficulty has its rivals, in different stands" (seed: u16) {
  for (difficulty, count) in [
    (Difficulty.friendly, 0),
    (Difficulty.league, 2),
    (Difficulty.derby, 4),
  ] {
    var rng = random.new(seed)
    fans = List.filled(600, Fan { voice: random_voice(edit rng), ear: 200 })
    seats = choose_rivals(edit rng, fans, difficulty.rivals).keys()
    expect Set.of(seats.map(seating.stand_of)).size == count
  }
}

fn neighbors_on_same_note(crowd: Crowd, seat: Seat) -> List<Seat> {
  notes = crowd.fans.map(fan => pitch.note_of(fan.voice.wanted))
  seating.neighbors(seat).filter(other => notes[other] == notes[seat])
}

test "a rival is won over only by a leader who's near and close in pitch, and not for good" {
  var crowd = Crowd(7, :league)
  (seat, own) = crowd.rivals.map((at, rival) => (at, rival.own_pitch))[0]
  for _ in 0..300 { crowd.tick(none) }

  crowd.tick(Call { seat, pitch: own + 600 })
  crowd.tick(Call { seat: (seat + 150) % 600, pitch: own })
  expect crowd.rivals.get(seat)?.is_loyal() == false

  for _ in 0..150 { crowd.tick(Call { seat, pitch: own + 200 }) }
  expect pitch.note_of(crowd.fans[seat].voice.wanted) == pitch.note_of(own + 200)
  for _ in 0..999 { crowd.tick(none) }

  expect crowd.rivals.get(seat)?.is_loyal() == true
  expect pitch.note_of(crowd.fans[seat].voice.wanted) != pitch.note_of(own)
  camp = neighbors_on_same_note(crowd, seat)
  for _ in 0..400 { crowd.tick(none) }

  // The rival has gone back, and has taken their camp along.
  expect pitch.note_of(crowd.fans[seat].voice.wanted) == pitch.note_of(own)
  expect not camp.is_empty() and neighbors_on_same_note(crowd, seat) == camp
}

test "a rival is as loud as ten fans, until they're won over" {
  var crowd = Crowd(7, :league)
  crowd.tick(none)
  seat = crowd.rivals.keys()[0]
  expect crowd.sound_from(seat)?.strength == 10
  crowd.tick(Call { seat, pitch: crowd.fans[seat].voice.wanted })
  expect crowd.sound_from(seat)?.strength == 1
}

test "a rival who's won over on their own note stays on it, in whatever octave they've taken" {
  set_time_limit(120s)
  var crowd = Crowd(1, :league)
  (seat, own) = crowd.rivals.map((at, rival) => (at, rival.own_pitch))[0]
  for _ in 0..300 { crowd.tick(none) }
  for _ in 0..100 { crowd.tick(Call { seat, pitch: own + 1200 }) }
  for _ in 0..1100 {
    crowd.tick(none)
    expect pitch.note_of(crowd.fans[seat].voice.wanted) == pitch.note_of(own)
  }
}

test "no fan flutters between two octaves" {
  var crowd = Crowd(each(4, 6, 35), :friendly), leaps_in_a_row = List.filled(600, 0)
  for _ in 0..130 {
    before = copy crowd.fans
    crowd.tick(none)
    for seat, fan in crowd.fans {
      has_leapt = before[seat].voice.sung is some(from)
        and fan.voice.sung is some(to)
        and (to - from).abs() > 25
      leaps_in_a_row[seat] = if has_leapt { leaps_in_a_row[seat] + 1 } else { 0 }
      expect leaps_in_a_row[seat] <= 2
    }
  }
}

test "other fans hear chanters as they do any singers" {
  chorus = Chorus { chanters: List.filled_by(600, seat => seat % 2 == 0), part: 6200 }
  var crowd = after(40, none)
  crowd.tick(none, chorus: chorus)
  var plain = copy crowd
  crowd.tick(none, chorus: chorus)
  plain.tick(none)
  for seat, fan in crowd.fans {
    if seat % 2 == 0 { expect fan.voice.wanted == 6200 } else { expect fan == plain.fans[seat] }
  }
}
