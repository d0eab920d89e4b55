import ./seating { Stand }

const home = 6200

// Also checks that a victory comes just as a hold reaches three seconds.
fn run(edit game: Game, count: Int) {
  for _ in 0..count {
    was_won = game.victory is not none
    game.tick()
    if not was_won {
      expect (game.victory is not none) == (game.hold?.ticks == 60)
    }
  }
}

// Plays as the page advises: go to the weakest stand, match its rival camp, and glide home to D.
fn fetch_a_camp(edit game: Game) {
  stand = Stand.all.min_by(it => census.of_stand(game.crowd, it).singing(:d)) else return
  there = census.of_stand(game.crowd, stand)
  rival = Note.all.filter(note => note != :d).max_by(note => there.singing(note)) else return

  game.set_singing(false)
  run(edit game, 30)
  game.move_to(Int(stand) * 75 + 39)
  game.aim_at(home + pitch.interval(home, 6000 + 100 * Int(rival)))
  game.set_singing(true)
  run(edit game, 50)
  while game.leader.aim != home {
    game.aim_at(pitch.slide(game.leader.aim, home, 16))
    run(edit game, 1)
  }

  run(edit game, 30)
}

test "each harder fixture has more rivals, and fans who need a closer pitch" {
  (fixture, rivals, ear) =
    each((Fixture.friendly, 0, 250), (Fixture.league, 2, 220), (Fixture.derby, 4, 180))
  game = Game(7, fixture)
  expect game.crowd.rivals.size == rivals
  expect game.crowd.fans.all(fan => fan.ear == ear)
}

test "the clock waits for the first note, and then runs through the rests" {
  var game = Game(7, :friendly)
  run(edit game, 10)
  expect not game.has_begun()
  game.set_singing(true)
  run(edit game, 3)
  game.set_singing(false)
  run(edit game, 4)
  expect game.ticks_played == 7
}

test "a hold starts over if the note changes" {
  expect prolong(none, :d) == Hold { note: :d, ticks: 1 }
  expect prolong(Hold { note: :d, ticks: 9 }, :d) == Hold { note: :d, ticks: 10 }
  expect prolong(Hold { note: :d, ticks: 9 }, :e) == Hold { note: :e, ticks: 1 }
}

test "a hold that's broken for one tick has all three seconds to go again" {
  set_time_limit(120s)
  var winner = Game(1, :friendly)
  while winner.victory is none and winner.ticks_played < 3600 { fetch_a_camp(edit winner) }

  // No player can lose the stands for just one tick, so this swaps the crowds.
  var game = Game { crowd: winner.crowd }
  game.set_singing(true)
  run(edit game, 59)
  expect game.hold == Hold { note: :d, ticks: 59 }
  game.crowd = Crowd(1, :friendly)
  run(edit game, 1)
  expect game.hold is none

  game.crowd = winner.crowd
  run(edit game, 59)
  expect game.victory is none
  run(edit game, 1)
  expect game.victory == Victory { note: :d, ticks_played: 120 }
}

test "a crowd doesn't find one note by itself" {
  set_time_limit(120s)
  var game = Game(7, each(Fixture.all))
  run(edit game, 1200)
  expect census.of_stadium(game.crowd).camps.all(size => size < 200)
}

test "fetching camps wins, after a hold of three seconds, and the clock then stops" {
  set_time_limit(120s)
  var game = Game(each(1, 2), each(Fixture.all))
  while game.victory is none and game.ticks_played < 3600 { fetch_a_camp(edit game) }

  won = game.victory else panic("the game wasn't won in three minutes")
  expect won.note == :d
  expect census.of_stadium(game.crowd).singing(:d) >= 360
  run(edit game, 20)
  expect game.ticks_played == won.ticks_played
}

test "after a victory, every stand follows a gentle glide from one seat" {
  set_time_limit(120s)
  var game = Game(1, each(Fixture.all))
  while game.victory is none and game.ticks_played < 3600 { fetch_a_camp(edit game) }

  game.set_singing(false)
  run(edit game, 50)
  game.set_singing(true)
  run(edit game, 40)
  for step in 1..=50 {
    game.aim_at(home + 10 * step)
    run(edit game, 1)
  }

  run(edit game, 10)
  expect census.unison(game.crowd) == Note.g
}
