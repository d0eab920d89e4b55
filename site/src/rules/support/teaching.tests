// Steps that teach a chant and have it sung back, for the rules' tests to share.
import ../difficulty { Difficulty }
import ../game { Game }
import ../pitch { Pitch, interval, note_of }
import ../seating { Seat }
import ./playing { breathe, c, d, f, glide, sing, win }
import ./seats { south_seat }

// A won game with the stadium on D, in which "Teach a chant" has just been chosen.
pub fn begin_teaching(difficulty: Difficulty = :friendly) -> Game {
  var game = win(12, difficulty)
  breathe(edit game)
  game.aim_at(d + interval(d, game.leader.aim))
  sing(edit game, 40)
  glide(edit game, d)
  sing(edit game, 40)
  breathe(edit game)
  expect game.hold?.note == note_of(d)
  game.teach()
  game
}

// Glides to each pitch and holds it, with a breath before each.
pub fn teach(edit game: Game, pitches: [Pitch]) {
  for next in pitches {
    breathe(edit game)
    sing(edit game, 40)
    glide(edit game, next)
    sing(edit game, 40)
  }
}

pub fn notes_of(game: Game) -> List<Pitch> { game.chant?.notes else panic("there's no chant") }

// "D, F, C" has just been sung back from a South seat, by a silent leader.
pub fn begin_chanting(difficulty: Difficulty = :friendly) -> Game {
  var game = begin_teaching(difficulty: difficulty)
  teach(edit game, [d, f, c])
  expect notes_of(game) == [d, f, c]
  game.move_to(south_seat)
  game.sing_back()
  game
}

pub fn chanters_of(game: Game) -> List<Seat> {
  recital = game.recital else return []
  List.filled_by(600, seat => Seat(seat)).filter(seat => recital.chanters[seat])
}
