import ./play
import ./rules/advice { Advice }
import ./rules/ticks

// The crowd changes twenty times a second, and nobody can read that fast.
const seconds_to_read = 2
const time_between_looks = 250ms

pub view Coach() {
  var shown = Advice.begin

  task keep_up {
    // Only the first note and the buttons change these.
    restart on play.game.has_begun(), play.game.chant is none, play.game.recital is none

    loop {
      latest = advice.for_game(play.game, play.ticket.difficulty.ear)
      if latest == @shown {
        await sleep(time_between_looks)
      } else {
        @shown = latest
        await leave_time_to_read()
      }
    }
  }

  <p class="coach" class.first={@shown == :begin} role="status">{@shown.words()}</p>
}

// Ticks alone can run early after a slow frame, and the clock alone runs on behind the help.
fn leave_time_to_read() {
  last_tick = play.game.age + seconds_to_read * ticks.per_second
  await sleep(1s * seconds_to_read)
  await until play.game.age >= last_tick
}
