// This shows the notes round the leader's, and how many of the fans nearby are singing each.
import ../colors
import ../play
import ../rules/bowl
import ../rules/leader
import ../rules/pitch { Pitch, in_tune, note_of, semitone }
import ../rules/seating
import ./controls { Drag, pixels_per_semitone }

// Half an octave each way reaches every note.
const span = 6 * semitone

// Each note is level with the place to drag to for it.
pub view DragLadder(drag: Drag) {
  <div
    class="ladder"
    class.leftward={drag.is_field_left}
    style.left="{drag.x}px"
    style.top="{drag.y}px"
    aria-hidden="true"
  >
    <Rungs origin={drag.pitch}/>
  </div>
}

// With the keys, it stays beside the leader's seat.
pub view SeatLadder() {
  point = seating.places[play.game.leader.seat].point
  half_height = (F64(span / semitone) + 0.5) * pixels_per_semitone

  <div
    class="ladder seated"
    class.leftward={point.x > bowl.center.x}
    style.left="{100.0 * point.x / bowl.width}%"
    style.top="clamp({half_height}px, {100.0 * point.y / bowl.height}%, 100% - {half_height}px)"
    aria-hidden="true"
  >
    <Rungs origin={in_tune(play.game.leader.current_pitch())}/>
  </div>
}

view Rungs(origin: Pitch) {
  current = in_tune(play.game.leader.current_pitch())
  (lowest, highest) =
    (max(current - span, leader.range.low), min(current + span, leader.range.high))

  for rung in lowest..=highest by semitone {
    <Rung rung={rung} origin={origin} is_current={rung == current}/>
  }
}

view Rung(rung: Pitch, origin: Pitch, is_current: Bool) {
  color = colors.of_pitch(rung)
  singers = play.nearby.singing(note_of(rung))

  <div
    class="rung"
    class.current={is_current}
    style.top="{F64((origin - rung) / semitone) * pixels_per_semitone}px"
    style.height="{pixels_per_semitone}px"
    style.color="{color}"
  >
    <b>{note_of(rung).label}</b>
    <i style.width="{singers}%"></i>
  </div>
}
