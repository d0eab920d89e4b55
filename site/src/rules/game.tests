import ./seating { Stand }
import ./support/seats { middle_seat, north_seat }

const home = 6200

// Checks in each tick that a victory comes just as a hold reaches three seconds.
fn run_checking_victory(edit game: Game, count: Int) {
  for _ in 0..count {
    was_won = game.victory is not none
    game.tick()
    if not was_won {
      expect (game.victory is not none) == (game.hold?.ticks == 60)
    }
  }
}

// Plays as the page advises: go to the weakest stand, match its rival camp, and glide home to D.
fn fetch_a_camp(edit game: Game) {
  stand = Stand.all.min_by(it => census.of_stand(game.crowd, it).singing(:d)) else return
  there = census.of_stand(game.crowd, stand)
  rival = Note.all.filter(note => note != :d).max_by(note => there.singing(note)) else return

  game.release()
  run_checking_victory(edit game, 30)
  game.move_to(middle_seat(stand))
  game.aim_at(home + pitch.interval(home, 6000 + 100 * Int(rival)))
  game.press()
  run_checking_victory(edit game, 50)
  while game.leader.aim != home {
    game.aim_at(pitch.slide(game.leader.aim, home, 16))
    run_checking_victory(edit game, 1)
  }

  run_checking_victory(edit game, 30)
}

test "each harder difficulty has more rivals, and fans who need a closer pitch" {
  (difficulty, rivals, ear) =
    each((Difficulty.friendly, 0, 250), (Difficulty.league, 2, 220), (Difficulty.derby, 4, 180))
  game = Game(7, difficulty)
  expect game.crowd.rivals.size == rivals
  expect game.crowd.fans.all(fan => fan.ear == ear)
}

test "the clock waits for the first note, and then runs through the rests" {
  var game = Game(7, :friendly)
  run_checking_victory(edit game, 10)
  expect not game.has_begun()
  game.press()
  run_checking_victory(edit game, 3)
  game.release()
  run_checking_victory(edit game, 4)
  expect game.ticks_played == 7
}

test "a hold that's broken for one tick has all three seconds to go again" {
  set_time_limit(120s)
  var winner = Game(1, :friendly)
  while winner.victory is none and winner.ticks_played < 3600 { fetch_a_camp(edit winner) }

  // No player can lose the stands for just one tick, so this swaps the crowds.
  var game = Game { crowd: winner.crowd }
  game.press()
  run_checking_victory(edit game, 59)
  expect game.hold == Hold { note: :d, ticks: 59 }
  game.crowd = Crowd(1, :friendly)
  run_checking_victory(edit game, 1)
  expect game.hold is none

  game.crowd = winner.crowd
  run_checking_victory(edit game, 59)
  expect game.victory is none
  run_checking_victory(edit game, 1)
  expect game.victory == Victory { note: :d, ticks_played: 120 }
}

test "a crowd doesn't find one note by itself" {
  set_time_limit(120s)
  var game = Game(7, each(Difficulty.all))
  run_checking_victory(edit game, 1200)
  expect census.of_stadium(game.crowd).camps.all(size => size < 200)
}

test "fetching camps wins, after a hold of three seconds, and the clock then stops" {
  set_time_limit(120s)
  var game = Game(each(1, 2), each(Difficulty.all))
  while game.victory is none and game.ticks_played < 3600 { fetch_a_camp(edit game) }

  won = game.victory else panic("the game wasn't won in three minutes")
  expect won.note == :d
  expect census.of_stadium(game.crowd).singing(:d) >= 360
  run_checking_victory(edit game, 20)
  expect game.ticks_played == won.ticks_played
}

test "after a victory, every stand follows a gentle glide from one seat" {
  set_time_limit(120s)
  var game = Game(1, each(Difficulty.all))
  while game.victory is none and game.ticks_played < 3600 { fetch_a_camp(edit game) }

  game.release()
  run_checking_victory(edit game, 50)
  game.press()
  run_checking_victory(edit game, 40)
  for step in 1..=50 {
    game.aim_at(home + 10 * step)
    run_checking_victory(edit game, 1)
  }

  run_checking_victory(edit game, 10)
  expect census.unison(game.crowd) == Note.g
}

// The pitch that the leader sings in each of the next ticks.
fn listen(edit game: Game, count: Int) -> List<Int?> {
  var heard = List<Int?>()
  for _ in 0..count {
    game.tick()
    heard.push(game.leader.voice.sung)
  }

  heard
}

fn tap(edit game: Game) {
  game.press()
  game.release()
}

test "a tap sings for ten ticks, which cost breath and start the clock" {
  var game = Game(7, :friendly)
  game.move_to(north_seat)
  tap(edit game)
  expect listen(edit game, 10).all(sung => sung == home)
  expect game.leader.voice.breath == 230 and game.leader.seat == north_seat
  expect listen(edit game, 1) == [none]
  expect game.ticks_played == 11
}

test "a press sings until it's let go, or for ten ticks if that's longer" {
  (held, length) = each((1, 10), (9, 10), (10, 10), (11, 11), (40, 40))
  var game = Game(7, :friendly)
  game.press()
  during = listen(edit game, held)
  game.release()
  heard = during + listen(edit game, 20)
  expect heard.find(none) == length and heard.count(sung => sung == home) == length
}

test "a second tap has ten ticks from when it began, and none of the first's" {
  var game = Game(7, :friendly)
  tap(edit game)
  run_checking_victory(edit game, 4)
  tap(edit game)
  expect listen(edit game, 20).find(none) == 10
}

// A winded leader is silent for 48 ticks.
test "a tap sings only in those of its ten ticks that the leader has the breath for" {
  (rest, sung_ticks) = each((0, 0), (38, 0), (41, 3), (48, 10))
  var game = Game(7, :friendly)
  game.press()
  run_checking_victory(edit game, 240)
  game.release()
  expect game.leader.voice.is_winded
  run_checking_victory(edit game, rest)
  tap(edit game)
  expect listen(edit game, 10).count(sung => sung == home) == sung_ticks
  expect listen(edit game, 60).all(sung => sung is none)
}

test "tapping without a break runs out of breath just as holding does" {
  var game = Game(7, :friendly), heard = List<Int?>()
  for _ in 0..29 {
    tap(edit game)
    heard.extend(listen(edit game, 10))
  }

  expect heard.find(none) == 239 and heard.count(sung => sung is none) == 49
}
