import ./play
import ./rules/advice { Advice }

// The crowd changes twenty times a second, and nobody can read that fast.
const time_to_read = 1s

pub view Coach() {
  var shown = Advice.begin

  task keep_up {
    restart on play.game.has_begun()

    loop {
      @shown = advice.for_game(play.game, play.ticket.fixture.ear)
      await sleep(time_to_read)
    }
  }

  <p class="coach" class.first={@shown == :begin} role="status">{@shown.words()}</p>
}
