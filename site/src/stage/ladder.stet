// Beside a drag, this shows where each note is, and how many fans in earshot are singing it.
import ../colors
import ../play
import ../rules/leader
import ../rules/pitch { Pitch, in_tune, note_of, semitone }
import ./controls { Drag, pixels_per_semitone }

// Half an octave each way reaches every note.
const span = 6 * semitone

pub view Ladder(drag: Drag) {
  live current = in_tune(play.game.leader.current_pitch())

  <div
    class="ladder"
    class.leftward={drag.is_field_left}
    style.left="{drag.x}px"
    style.top="{drag.y}px"
    aria-hidden="true"
  >
    for rung in max(@current - span, leader.range.low)..=min(
      @current + span,
      leader.range.high,
    ) by semitone {
      <Rung rung={rung} origin={drag.pitch} is_current={rung == @current}/>
    }
  </div>
}

view Rung(rung: Pitch, origin: Pitch, is_current: Bool) {
  color = colors.of_pitch(rung)
  singers = play.nearby.singing(note_of(rung))

  <div
    class="rung"
    class.current={is_current}
    style.top="{F64((origin - rung) / semitone) * pixels_per_semitone}px"
    style.height="{pixels_per_semitone}px"
    style.color="rgb({color.red} {color.green} {color.blue})"
  >
    <b>{note_of(rung).label}</b>
    <i style.width="{singers}%"></i>
  </div>
}
