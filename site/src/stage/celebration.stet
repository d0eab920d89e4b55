import random
import ../colors
import ../rules/bowl { center }
import ../rules/game { ticks_to_hold }
import ../rules/hold { Hold }
import ../rules/pitch { Note }
import ./ground { arc, outline }

const pieces_of_confetti = 140

// A line that runs round the field while every stand holds the note, and closes at the victory.
pub view Lap(hold: Hold) {
  live track = outline(arc(-1.15, 0.0, 1.0))
  color = colors.of_note(hold.note)

  <polyline
    class="lap"
    points={@track}
    pathLength={ticks_to_hold}
    stroke-dasharray="{min(hold.ticks, ticks_to_hold)} {ticks_to_hold}"
    stroke="{color}"
  />
}

pub view Celebration(headline: Str) {
  <svg
    class="celebration"
    viewBox="{-center.x} {-center.y} {bowl.width} {bowl.height}"
    aria-hidden="true"
  >
    for piece in 0..pieces_of_confetti { <Confetti piece={piece}/> }
    <text class="headline">{headline}</text>
  </svg>
}

view Confetti(piece: Int) {
  (angle, distance, delay) = flight_of(piece)
  color = colors.of_note(Note.all[piece % Note.all.size])

  <g transform="rotate({angle}) scale({distance})">
    <rect class="confetti" width="16" height="8" fill="{color}" style.animation-delay="{delay}ms"/>
  </g>
}

fn flight_of(piece: Int) -> (Int, F64, Int) {
  var rng = random.stream(0, piece)
  (rng.below(360), 0.4 + 0.6 * rng.float(), 500 * rng.below(4))
}
