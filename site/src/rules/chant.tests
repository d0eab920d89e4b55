import ./game { Game }
import ./support/playing { breathe, c, d, f, glide, run, sing, win }
import ./support/teaching { begin_teaching, notes_of, teach }

test "only a win offers a chant, and nothing is written until it's chosen" {
  set_time_limit(120s)
  var unwon = Game(12, :friendly)
  unwon.teach()
  expect unwon.chant is none

  var game = win(12, :friendly)
  breathe(edit game)
  sing(edit game, 40)
  expect game.chant is none
  game.teach()
  sing(edit game, 19)
  expect notes_of(game) == []
  sing(edit game, 1)
  expect notes_of(game).size == 1
}

test "twenty ticks in a row write a note once, and a glide writes none on its way" {
  set_time_limit(120s)
  var game = begin_teaching()
  sing(edit game, 19)
  expect game.chant?.draft() == Hold { note: :d, ticks: 19 }
  run(edit game, 1)
  expect notes_of(game) == [] and game.chant?.draft() is none
  sing(edit game, 19)
  expect notes_of(game) == []
  sing(edit game, 1)
  expect notes_of(game) == [d]
  sing(edit game, 100)
  expect notes_of(game) == [d] and game.chant?.draft() is none

  glide(edit game, f)
  sing(edit game, 30)
  expect notes_of(game) == [d, f]
  breathe(edit game)
  glide(edit game, c)
  sing(edit game, 60)
  expect notes_of(game) == [d, f, c]
}

test "a note is written in tune, in the octave of its last tick, and not again in another" {
  set_time_limit(120s)
  crowd = begin_teaching().crowd
  var chant = Chant()
  for _ in 0..19 { chant.listen(d, crowd) }
  chant.listen(d - 1200 + each(-50, 49), crowd)
  expect chant.notes == [d - 1200]

  chant.listen(none, crowd)
  for _ in 0..40 { chant.listen(d + 1200, crowd) }
  expect chant.notes == [d - 1200]
}

test "the stands' losing the note for one tick restarts the twenty" {
  set_time_limit(120s)
  crowd = begin_teaching().crowd
  var chant = Chant()
  for _ in 0..19 { chant.listen(d, crowd) }
  chant.listen(d, Crowd(12, :friendly))
  for _ in 0..19 { chant.listen(d, crowd) }
  expect chant.notes == []
  chant.listen(d, crowd)
  expect chant.notes == [d]
}

test "a leap that leaves the crowd behind writes nothing" {
  set_time_limit(120s)
  var game = begin_teaching()
  sing(edit game, 20)
  game.aim_at(6900)
  sing(edit game, 100)
  expect notes_of(game) == [d]
}

test "a chant takes eight notes, and Undo removes the last and restarts the twenty ticks" {
  set_time_limit(120s)
  eight: List<Pitch> = [d, f, c, d, f, d, c, d]
  var game = begin_teaching()
  teach(edit game, eight + [f])
  expect notes_of(game) == eight and game.hold?.note == Note.f and game.chant?.draft() is none

  game.undo()
  sing(edit game, 19)
  expect notes_of(game) == eight[..7]
  sing(edit game, 1)
  expect notes_of(game) == eight[..7] + [f]

  for _ in 0..9 { game.undo() }
  expect notes_of(game) == []
}
