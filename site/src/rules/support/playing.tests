// Steps that sing and win a game, for the rules' tests to share.
import ../advice { Advice, for_game }
import ../difficulty { Difficulty }
import ../game { Game }
import ../pitch { Pitch }
import ./seats { seat_near_middle }

pub const c = 6000
pub const d = 6200
pub const f = 6500

pub fn run(edit game: Game, count: Int) {
  for _ in 0..count { game.tick() }
}

// Does just what the advice says, for the two seconds that it's on show. Also checks that during a
// hold, the advice is to keep that note.
pub fn obey(edit game: Game, advice: Advice) {
  if advice is :go_to(stand, _) { game.move_to(seat_near_middle(stand, game.age / 20)) }
  for _ in 0..40 {
    if advice is :meet(note, way) | :bring(note, way) and game.leader.note() != note {
      game.aim_at(game.leader.aim + (if way == :up { 15 } else { -15 }))
    }

    game.tick()
    if game.victory is none and game.hold is some(hold) {
      expect for_game(game, game.crowd.fans[0].ear) == :hold(hold.note)
    }
  }
}

pub fn win(seed: Int, difficulty: Difficulty) -> Game {
  var game = Game(seed, difficulty)
  game.press()
  while game.victory is none { obey(edit game, for_game(game, difficulty.ear)) }
  game
}

// Rests until the leader's lungs are full.
pub fn breathe(edit game: Game) {
  game.cut_off()
  run(edit game, 50)
}

pub fn sing(edit game: Game, count: Int) {
  game.press()
  run(edit game, count)
  game.cut_off()
}

// Sings at 15 cents a tick, as far as this pitch.
pub fn glide(edit game: Game, to: Pitch) {
  while game.leader.aim != to {
    game.aim_at(pitch.slide(game.leader.aim, to, 15))
    sing(edit game, 1)
  }
}
