import ./difficulty { Difficulty }
import ./support/playing { breathe, c, d, f, glide, obey, run, sing }
import ./support/seats { middle_seat, north_seat }
import ./support/teaching { begin_teaching, notes_of, teach }

test "doing only what the coach says wins" {
  set_time_limit(120s)
  difficulty = each(Difficulty.all)
  var game = Game(each(1..=4), difficulty)
  expect for_game(game, difficulty.ear) == :begin
  game.press()
  while game.victory is none and game.ticks_played < 4800 {
    obey(edit game, for_game(game, difficulty.ear))
  }

  expect for_game(game, difficulty.ear) == :enjoy
}

expect way_to(6000, :d) == :up and way_to(6000, :b) == :down and way_to(7100, :c) == :up
expect way_to(4400, :e) == :up and way_to(8000, :a) == :down

fn advice_in(game: Game) -> Advice { for_game(game, game.crowd.fans[0].ear) }

test "the coach has a line for each step of teaching and chanting" {
  set_time_limit(120s)
  var game = begin_teaching()
  expect advice_in(game) == :write(false)
  teach(edit game, [d, f])
  expect advice_in(game) == :move_on(:f, false)
  teach(edit game, [c])
  expect advice_in(game) == :move_on(:c, true)
  sing(edit game, 140)
  expect advice_in(game) == :breathe
  breathe(edit game)
  glide(edit game, d)
  expect advice_in(game) == :write(true)
  teach(edit game, [d, f, c, d, f])
  expect advice_in(game) == :sing_back

  game.move_to(north_seat)
  game.sing_back()
  expect advice_in(game) == :spread(:north_east, :d)
  run(edit game, 16)
  expect advice_in(game) == :spread(:east, :d)
  while game.recital?.chanting() != 600 and game.age < 9000 { game.tick() }
  expect advice_in(game) == :keep_quiet
  run(edit game, 270)
  expect advice_in(game) == :listen
}

test "after a leap the coach says to go back for the crowd, until the leader has" {
  set_time_limit(120s)
  var game = begin_teaching()
  sing(edit game, each(20, 160))
  game.aim_at(6900)
  sing(edit game, 100)
  camp = census.of_stadium(game.crowd).largest_camp()
  expect advice_in(game) == :go_back(camp, :down) and notes_of(game) == [d]

  breathe(edit game)
  game.aim_at(c + 100 * Int(camp))
  sing(edit game, 5)
  expect advice_in(game) == :write(false)
}

// Does what the advice says for two seconds. Where that's to sing any note, it's one of D, F and C.
fn obey_in_chant(edit game: Game) {
  advice = advice_in(game)
  goal = match advice {
    :write(_) | :move_on(_, false) => [Note.d, :f, :c][notes_of(game).size % 3]
    :go_back(note, _) | :fetch(note, _) | :spread(_, note) | :win_over(note) => note
    :move_on(_, true) => return game.sing_back()
    else => return run(edit game, 40)
  }

  if advice is :spread(stand, _) { game.move_to(middle_seat(stand)) }
  stride: u8 = if advice is :write(_) | :move_on(_, _) | :fetch(_, _) { 15 } else { 100 }
  target = game.leader.aim + interval(game.leader.aim, pitch_of(goal))
  for _ in 0..40 {
    game.aim_at(pitch.slide(game.leader.aim, target, stride))
    sing(edit game, 1)
  }
}

test "doing only what the coach says gets a chant learned, even once the rivals have split off" {
  set_time_limit(120s)
  var game = begin_teaching(difficulty: each(Difficulty.all))
  run(edit game, each(0, 1500))
  for _ in 0..90 {
    if advice_in(game) == :listen { break }
    obey_in_chant(edit game)
  }

  expect game.recital?.is_learned == true
}
