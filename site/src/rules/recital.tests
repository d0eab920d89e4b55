import random
import ./fan { Fan }
import ./game { Game }
import ./pitch { Note }
import ./seating { places }
import ./support/playing { c, d, f, run, sing }
import ./support/seats { north_seat }
import ./support/teaching { begin_chanting, begin_teaching, chanters_of, notes_of, teach }
import ./vocal_range { VocalRange }
import ./voice { Voice }

fn seats_of(stand: Stand) -> List<Seat> { List.filled_by(75, n => Int(stand) * 75 + n) }

// The notes that chanters are singing.
fn chanted(game: Game) -> List<Note> {
  sung = chanters_of(game).filter_map(seat => game.crowd.fans[seat].voice.sung)
  Note.all.filter(note => sung.any(it => it % 1200 == 100 * Int(note)))
}

test "Sing it back needs three notes" {
  set_time_limit(120s)
  var game = begin_teaching()
  for next in [d, f, c] {
    game.sing_back()
    expect game.recital is none
    teach(edit game, [next])
  }

  game.sing_back()
  expect game.recital is not none
}

test "the South begins, and a round is a beat for each note and then a rest" {
  set_time_limit(120s)
  var game = begin_chanting()

  // It's the stand where the button was chosen that begins.
  game.move_to(north_seat)
  for tick in 1..=61 {
    before = chanters_of(game)
    game.tick()
    expect chanted(game) == match tick {
      1..=15 | 61 => [Note.d]
      16..=30 => [Note.f]
      31..=45 => [Note.c]
      else => []
    }

    if tick <= 15 {
      expect chanters_of(game) == seats_of(:south)
    } else if tick is 16 | 31 | 46 {
      expect chanters_of(game).size > before.size
    } else {
      expect chanters_of(game) == before
    }
  }
}

test "singing the chant's note in a beat's last tick brings in the leader's stand" {
  set_time_limit(120s)
  (sung, last_tick, joined) =
    each((d, 15, 75), (d - 1200 + 49, 15, 75), (6400, 15, 0), (f, 15, 0), (d, 14, 0))
  var game = begin_chanting()
  game.move_to(north_seat)
  game.aim_at(sung)
  run(edit game, 1)
  sing(edit game, last_tick - 1)
  run(edit game, 15 - last_tick)
  expect chanters_of(game) == seats_of(:south)
  game.tick()
  expect chanters_of(game).count(seat => seat < 75) == joined
}

test "the rest has no note to bring a stand in with" {
  set_time_limit(120s)
  var game = begin_chanting()
  run(edit game, 46)
  game.move_to(north_seat)
  game.aim_at(each(d, c))
  sing(edit game, 15)
  expect game.recital?.tick == 1 and chanters_of(game).all(seat => seat >= 75)
}

test "a chanter who runs out of breath is silent until their lungs are full, and still chants" {
  var recital = Recital([d, f, c, d, f], :south), crowd = Crowd(12, :friendly)
  var fan = Fan { voice: Voice(VocalRange { low: 5500, high: 7000 }, 60, 5600), ear: 250 }
  for tick in 1..=73 {
    chorus = recital.next_chorus(crowd, Leader())
    fan.chant(chorus.part, [])
    crowd.tick(none, chorus: chorus)
    recital.record(chorus, none, crowd)
    expect (fan.voice.sung is not none) == (tick <= 59 or tick == 73)
    expect seats_of(:south).all(seat => recital.chanters[seat])
  }

  expect fan.voice.sung == f
  expect seats_of(:south).any(seat => crowd.fans[seat].voice.is_winded)
  expect seats_of(:south).any(seat => crowd.fans[seat].voice.range.reach(f) is none)
}

fn rivals_and_neighbors(game: Game) -> List<Seat> {
  game.crowd.rivals.keys().flat_map(seat => seating.neighbors(seat) + [seat])
}

fn win_over(edit game: Game, rival: Seat) {
  run(edit game, 1)
  game.aim_at(d + pitch.interval(d, game.crowd.fans[rival].voice.wanted))
  sing(edit game, 1)
  expect game.crowd.rivals.get(rival)?.loyal_ticks == 1000
}

test "rivals drop out with their neighbors once they're no longer won over, and can be won again" {
  set_time_limit(120s)
  var game = begin_chanting(difficulty: :derby)
  apart = rivals_and_neighbors(game)
  for seat in game.crowd.rivals.keys() { win_over(edit game, seat) }
  run(edit game, 950)
  expect chanters_of(game).size == 600
  run(edit game, 64)
  for _ in 0..120 {
    game.tick()
    chanters = chanters_of(game)
    expect chanters.size == 600 - apart.size and not apart.any(seat => chanters.has(seat))
  }

  rival = game.crowd.rivals.keys()[0]
  win_over(edit game, rival)
  run(edit game, 180)
  expect (seating.neighbors(rival) + [rival]).all(seat => chanters_of(game).has(seat))
}

test "a rival who isn't won over keeps their neighbors out of even the first beat" {
  crowd = Crowd(12, :derby)
  rival = crowd.rivals.keys()[0]
  stand = stand_of(rival)
  chorus = Recital([d, f, c], stand).next_chorus(crowd, Leader())
  for seat in seats_of(stand) {
    expect chorus.chanters[seat] == (seat != rival and not seating.neighbors(rival).has(seat))
  }
}

test "nothing is written or undone while it's sung back, and Stop returns to teaching" {
  set_time_limit(120s)
  var game = begin_chanting()
  game.undo()
  run(edit game, 900)
  game.aim_at(f)
  sing(edit game, 30)
  expect notes_of(game) == [d, f, c] and game.hold?.note == Note.f

  game.stop()
  expect chanters_of(game) == [] and notes_of(game) == [d, f, c]
  sing(edit game, 19)
  expect notes_of(game) == [d, f, c] and game.crowd.fans.all(fan => fan.voice.wanted == f)
  sing(edit game, 1)
  expect notes_of(game) == [d, f, c, f]
}

fn is_learned(game: Game) -> Bool { game.recital?.is_learned == true }

test "left alone, the whole Friendly chants within 45 seconds and has got it within a minute" {
  set_time_limit(120s)
  var game = begin_chanting()
  (victory, ticks_played) = (game.victory, game.ticks_played)
  run(edit game, 900)
  expect chanters_of(game).size == 600
  run(edit game, 300)
  for tick in 0..120 {
    game.tick()
    expect is_learned(game)
    expect (census.of_stadium(game.crowd).silent == 600) == (tick % 60 >= 45)
  }

  expect game.victory == victory and game.ticks_played == ticks_played
  sing(edit game, 120)
  expect is_learned(game)

  game.stop()
  game.sing_back()
  game.tick()
  expect not is_learned(game) and chanters_of(game) == seats_of(:south)
}

test "one sung tick spoils a round, even in its rest, and the next round counts as it ends" {
  set_time_limit(120s)
  silent_ticks = each(0, 30, 59)
  var game = begin_chanting()
  for _ in 0..20 {
    run(edit game, silent_ticks)
    sing(edit game, 1)
    run(edit game, 59 - silent_ticks)
  }

  run(edit game, 59)
  expect chanters_of(game).size == 600 and not is_learned(game)
  game.tick()
  expect is_learned(game)
}

test "a round counts just if each note carries every stand on its beat's last tick" {
  set_time_limit(120s)
  lost_tick = each(1, 14, 15, 16, 30, 44, 45, 46, 60)
  var recital = Recital([d, f, c], :south), crowd = Crowd(12, :friendly)
  divided = Crowd(12, :friendly)
  for tick in 1..=60 {
    chorus = Chorus { chanters: List.filled(600, true), part: recital.notes.get((tick - 1) / 15) }
    crowd.tick(none, chorus: chorus)
    recital.record(chorus, none, if tick == lost_tick { divided } else { crowd })
  }

  expect recital.is_learned == (lost_tick is not 15 | 30 | 45)
}

// README.md's rules for joining a chant and dropping out, by the seats' places alone. The game is
// as tick `last` of "D, F, C" left it.
fn model_chanters(game: Game, last: Int) -> List<Seat> {
  before = chanters_of(game)
  if last % 15 != 0 { return before }
  singers = before.filter(seat => game.crowd.fans[seat].voice.sung is not none)
  has_sung_along = game.leader.voice.sung is some(sung)
    and (sung + 50) / 100 % 12 == [2, 5, 0, -1][(last - 1) % 60 / 15]
  var after = List<Seat>()
  for seat, place in places {
    is_kept_out = game.crowd.rivals.any(
      (at, rival) => rival.loyal_ticks == 0 and places[at].point.distance_to(place.point) <= 58.0
    )
    voices =
      singers.count(other => other != seat and places[other].point.distance_to(place.point) <= 58.0)
    is_called = has_sung_along and seat / 75 == game.leader.seat / 75
    if not is_kept_out and (before.has(seat) or voices >= 3 or is_called) { after.push(seat) }
  }

  after
}

test "whatever the leader does in a Derby, the chanters are those of a plain model" {
  set_time_limit(120s)
  var game = begin_chanting(difficulty: :derby), rng = random.new(each(1..=3))

  // The rivals' loyalty then runs out while the chant is still spreading.
  game.stop()
  run(edit game, 900)
  game.sing_back()
  game.tick()
  for last in 1..400 {
    if last > 120 and rng.below(20) == 0 {
      game.move_to(rng.below(600))
      game.aim_at([d, f, c, 6700][rng.below(4)])
      game.press()
      game.release()
    }

    expected = model_chanters(game, last)
    game.tick()
    expect chanters_of(game) == expected
  }
}

// The reasons for silence, from the fans' lungs and ranges alone. `recovering` has the seats whose
// lungs had run out and not yet filled as this tick began, and is brought up to date.
fn model_silences(game: Game, edit recovering: Set<Int>, is_rest: Bool) -> census.Silences {
  chanters = Set.of(chanters_of(game))
  var out_of_breath = 0, out_of_reach = 0, resting = 0
  for seat, fan in game.crowd.fans {
    voice = fan.voice
    if voice.breath == 0 { recovering.add(seat) }
    if recovering.has(seat) {
      out_of_breath += 1
      if voice.breath == voice.lungful { recovering.swap_remove(seat) }
    } else if is_rest and chanters.has(seat) {
      resting += 1
    } else if not [2, 3, 4, 5, 6, 7].any(it => voice.range.has(it * 1200 + voice.wanted % 1200)) {
      out_of_reach += 1
    }
  }

  census.Silences { out_of_breath, out_of_reach, resting }
}

test "as a chant spreads, the reasons for silence are those of a plain model" {
  set_time_limit(120s)
  var game = begin_chanting(difficulty: each(:friendly, :derby)), recovering = Set<Int>()
  for seat, fan in game.crowd.fans {
    if fan.voice.is_winded { recovering.add(seat) }
  }

  for tick in 0..300 {
    game.tick()
    expected = model_silences(game, edit recovering, tick % 60 >= 45)
    expect census.silences(game.crowd.fans) == expected
    expect expected.total() == census.of_stadium(game.crowd).silent
  }

  // That was a rest, and it's still on show after "Stop" until the next tick.
  expect census.silences(game.crowd.fans).resting > 75
  game.stop()
  expect census.silences(game.crowd.fans).resting > 75
  game.tick()
  expect census.silences(game.crowd.fans) == model_silences(game, edit recovering, false)
}
