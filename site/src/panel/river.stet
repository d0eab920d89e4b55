// The last minute as a river, in which camps can be seen to grow, split and merge.
import ../colors
import ../play
import ../rules/pitch { Note }
import ../rules/seating { attendance }

pub view River() {
  <section class="panel">
    <h2>"The last minute"</h2>
    <svg
      class="river"
      viewBox="0 0 {max(1, play.history.samples.size - 1)} {attendance}"
      preserveAspectRatio="none"
      role="img"
      aria-label="The size of each camp over time"
    >
      for note in Note.all {
        color = colors.of_note(note)
        <polygon points={banks(play.history.band(note))} fill="{color}"/>
      }
    </svg>
  </section>
}

// Goes along a band's top, and back along its bottom.
fn banks(band: [(Int, Int)]) -> Text {
  var points = List<Text>()
  for time, (top, _) in band { points.push("{time},{top}") }
  for time, (_, bottom) in reverse band { points.push("{time},{bottom}") }

  points.join(" ")
}
