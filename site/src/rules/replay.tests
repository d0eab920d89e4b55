// A link brings the same crowd, so a game that's played the same way has to go as it always has.
// These figures were recorded from the game itself. If one changes, so has the song that an old
// link brings.
import ./difficulty { Difficulty }
import ./game { Game, Victory }
import ./pitch { Note }
import ./support/teaching { begin_chanting }

// Changes if any fan sings anything else in the next ticks.
fn fingerprint(edit game: Game, ticks: Int) -> Int {
  var digest = 0
  for _ in 0..ticks {
    game.tick()
    for fan in game.crowd.fans {
      digest = (digest * 10007 + (fan.voice.sung else 0)) % 1_000_000_007
    }
  }

  digest
}

test "the same crowd and the same moves give the recorded win, time and song" {
  set_time_limit(120s)
  (difficulty, note, ticks_played, song) = each(
    (Difficulty.friendly, Note.d, 1299, 535561039),
    (Difficulty.league, Note.f_sharp, 1194, 391028494),
    (Difficulty.derby, Note.b_flat, 1545, 667314754),
  )
  var game = begin_chanting(difficulty: difficulty)
  expect game.victory == Victory { note, ticks_played }
  expect fingerprint(edit game, 300) == song
}
