// Steps that the tests of the coach and of chants share.
import ./advice { Advice, for_game }
import ./difficulty { Difficulty }
import ./game { Game }
import ./pitch { Pitch, interval, note_of }
import ./seating { Seat }

pub const c = 6000
pub const d = 6200
pub const f = 6500

pub fn run(edit game: Game, count: Int) {
  for _ in 0..count { game.tick() }
}

// Does just what the advice says, for the two seconds that it's on show. Also checks that during a
// hold, the advice is to keep that note.
pub fn obey(edit game: Game, advice: Advice) {
  if advice is :go_to(stand, _) { game.move_to(Int(stand) * 75 + 35 + game.age / 20 % 9) }
  for _ in 0..40 {
    if advice is :meet(note, way) | :bring(note, way) and game.leader.note() != note {
      game.aim_at(game.leader.aim + (if way == :up { 15 } else { -15 }))
    }

    game.tick()
    if game.victory is none and game.hold is some(hold) {
      expect for_game(game, game.crowd.fans[0].ear) == :hold(hold.note)
    }
  }
}

pub fn win(seed: Int, difficulty: Difficulty) -> Game {
  var game = Game(seed, difficulty)
  game.press()
  while game.victory is none { obey(edit game, for_game(game, difficulty.ear)) }
  game
}

// Rests until the leader's lungs are full.
pub fn breathe(edit game: Game) {
  game.cut_off()
  run(edit game, 50)
}

pub fn sing(edit game: Game, count: Int) {
  game.press()
  run(edit game, count)
  game.cut_off()
}

// Sings at 15 cents a tick, as far as this pitch.
pub fn glide(edit game: Game, to: Pitch) {
  while game.leader.aim != to {
    game.aim_at(pitch.slide(game.leader.aim, to, 15))
    sing(edit game, 1)
  }
}

// A won game with the stadium on D, in which "Teach a chant" has just been chosen.
pub fn begin_teaching(difficulty: Difficulty = :friendly) -> Game {
  var game = win(12, difficulty)
  breathe(edit game)
  game.aim_at(d + interval(d, game.leader.aim))
  sing(edit game, 40)
  glide(edit game, d)
  sing(edit game, 40)
  breathe(edit game)
  expect game.hold?.note == note_of(d)
  game.teach()
  game
}

// Glides to each pitch and holds it, with a breath before each.
pub fn teach(edit game: Game, pitches: [Pitch]) {
  for next in pitches {
    breathe(edit game)
    sing(edit game, 40)
    glide(edit game, next)
    sing(edit game, 40)
  }
}

pub fn notes_of(game: Game) -> List<Pitch> { game.chant?.notes else panic("there's no chant") }

pub const north = 39
pub const south = 339

// "D, F, C" has just been sung back from a South seat, by a silent leader.
pub fn begin_chanting(difficulty: Difficulty = :friendly) -> Game {
  var game = begin_teaching(difficulty: difficulty)
  teach(edit game, [d, f, c])
  expect notes_of(game) == [d, f, c]
  game.move_to(south)
  game.sing_back()
  game
}

pub fn chanters_of(game: Game) -> List<Seat> {
  recital = game.recital else return []
  List.filled_by(600, seat => Seat(seat)).filter(seat => recital.chanters[seat])
}
