// This isn't a dialog, since the best part of winning is to go on singing with the whole stadium.
import ../play
import ../rules/difficulty { Difficulty }
import ../rules/game { Victory }
import ../rules/ticks
import ./help { HowToPlay }

pub view Result(victory: Victory) {
  <section class="panel result">
    <h2>"One stadium, one note"</h2>
    <p>
      "You brought all eight stands to {victory.note.label} in {ticks.clock_text(victory.ticks_played)}."
    </p>
    <p><HowToPlay/></p>
    if Difficulty.all.get(Int(play.ticket.difficulty) + 1) is some(harder) {
      <button class="primary" on.click={play.choose_difficulty(harder)}>
        "Take on the {harder.label}"
      </button>
    } else {
      <button class="primary" on.click={play.new_crowd()}>"Lead another crowd"</button>
    }
  </section>
}
