// Turns the pointer and the keys into the leader's voice.
import ../audio/speaker
import ../play
import ../rules/bowl { Point }
import ../rules/pitch { Pitch, in_tune, semitone }
import ../rules/seating

// This is in the screen's pixels and not the plan's, so that a phone gives as fine a control.
pub const pixels_per_semitone = 18.0

// A held arrow glides slowly enough for fervent fans to follow.
const cents_per_key_repeat = 12
const turn_per_key = 1.0 / 32.0

// `pitch` is sung while the pointer is level with `y`. At first, `x` and `y` are where in the
// window the press began. The field is to one side of that.
pub data Drag { pointer: Int, pointer_y: F64, x: F64, y: F64, pitch: Pitch, is_field_left: Bool }

pub var drag: Drag? = none
var is_space_held = false

fn begin_note() {
  play.press()
  speaker.wake()
}

fn release_unless_held() {
  if @drag is not none or @is_space_held or not play.game.leader.is_held { return }
  play.release()

  // This is at both ends of a press, since a browser allows sound only once a finger has lifted.
  speaker.wake()
}

// There's one voice, so a second finger is ignored.
pub fn press(event: PointerEvent) {
  if @drag is not none or event.button != 0 { return }
  scale = bowl.width / event.width
  point = Point { x: event.x * scale, y: event.y * scale }
  play.move_to(seating.seat_at(point) else return)
  @drag = Drag {
    pointer: event.id,
    pointer_y: event.client_y,
    x: event.client_x,
    y: event.client_y,
    pitch: in_tune(play.game.leader.aim),
    is_field_left: point.x > bowl.center.x,
  }

  begin_note()
}

pub fn move(event: PointerEvent) {
  if edit @drag is some(drag) and drag.pointer == event.id {
    drag.pointer_y = event.client_y
    cents = (drag.y - event.client_y) / pixels_per_semitone * F64(semitone)
    play.aim_at((F64(drag.pitch) + cents).round().to_int_clamped())
  }
}

pub fn release(event: PointerEvent) {
  if @drag?.pointer == event.id { @drag = none }
  release_unless_held()
}

pub fn key_down(event: KeyEvent) {
  if event.ctrl or event.alt or event.meta { return }
  match event.key {
    " " => if not event.repeat { press_space() }
    "ArrowUp" => nudge_pitch(1, event.repeat)
    "ArrowDown" => nudge_pitch(-1, event.repeat)
    // Right is counterclockwise, which is rightward in the south, where the leader starts.
    "ArrowRight" => play.move_to(seating.walk(play.game.leader.seat, -turn_per_key))
    "ArrowLeft" => play.move_to(seating.walk(play.game.leader.seat, turn_per_key))
    else => return
  }

  event.prevent_default()
}

fn press_space() {
  @is_space_held = true
  begin_note()
}

fn nudge_pitch(direction: Int, is_repeat: Bool) {
  step = if is_repeat { cents_per_key_repeat } else { semitone }
  play.aim_at(play.game.leader.aim + direction * step)

  // A drag goes on from the new pitch.
  if edit @drag is some(drag) {
    semitones = F64(play.game.leader.aim - drag.pitch) / F64(semitone)
    drag.y = drag.pointer_y + semitones * pixels_per_semitone
  }
}

pub fn key_up(event: KeyEvent) {
  if event.key == " " { @is_space_held = false }
  release_unless_held()
}

// A key or a button that's let go after the focus has left is never reported.
pub fn let_go() {
  @drag = none
  @is_space_held = false
  play.cut_off()
}

// A new game has a new leader, who's silent.
task let_go_of_old_game {
  restart on play.restarts

  let_go()
}
