// The wheel on the field has a spoke for each fifth of a semitone, which grows with its singers.
// A wedge marks the pitches that are close enough for the leader to pull.
import ../colors
import ../play
import ../rules/bowl { center }
import ../rules/census
import ../rules/pitch { Note, octave, semitone }

const label_radius = 64.0
const hub_radius = 82.0
const rim_radius = 172.0

pub view Wheel() {
  live spectrum = census.spectrum(play.game.crowd.fans)

  <g class="wheel" transform="translate({center.x} {center.y})">
    <Wedge/>
    <circle class="hub" r={hub_radius - 3.0}/>
    for band, singers in @spectrum key band { <Spoke band={band} singers={singers}/> }
    for note in Note.all { <Label note={note}/> }
    <Needle/>
  </g>
}

view Spoke(band: Int, singers: Int) {
  color = colors.of_pitch(pitch.lowest + band * census.cents_per_band)

  // By the square root, a lone voice shows and a whole stadium still fits.
  length = 3.8 * F64(singers).sqrt()

  <rect
    class="spoke"
    x="-3.2"
    y={(-hub_radius - length).round_to(1)}
    width="6.4"
    height={length.round_to(1)}
    rx="3"
    transform="rotate({degrees(band * census.cents_per_band)})"
    fill="{color}"
  />
}

view Label(note: Note) {
  color = colors.of_note(note)
  (x, y) = on_circle(label_radius, Int(note) * semitone)

  <text x={x} y={y} fill="{color}">{note.label}</text>
}

view Wedge() {
  (x, y) = on_circle(rim_radius, play.ticket.difficulty.ear)

  <radialGradient id="beam" gradientUnits="userSpaceOnUse" cx="0" cy="0" r={rim_radius}>
    <stop offset="0.45" stop-color="white" stop-opacity="0.3"/>
    <stop offset="1" stop-color="white" stop-opacity="0"/>
  </radialGradient>
  <path
    d="M0 0L{-x} {y}A{rim_radius} {rim_radius} 0 0 1 {x} {y}z"
    fill="url(#beam)"
    transform="rotate({degrees(play.game.leader.current_pitch())})"
  />
}

view Needle() {
  sung = play.game.leader.current_pitch()
  color = colors.of_pitch(sung)

  <g fill="{color}">
    <path class="needle" d="M0 -52L12 -30H-12z" transform="rotate({degrees(sung)})"/>
    <circle r="34"/>
    <text class="yours">{play.game.leader.note().label}</text>
  </g>
}

// C is at the top, and the pitch rises clockwise.
fn degrees(cents: Int) -> F64 { F64(cents % octave) * 360.0 / F64(octave) }

fn on_circle(radius: F64, cents: Int) -> (F64, F64) {
  angle = degrees(cents).to_radians()
  (radius * angle.sin(), -radius * angle.cos())
}
