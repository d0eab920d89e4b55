// Behind each stand is its name, and a meter that fills as its largest camp comes to carry it.
import ../colors
import ../play
import ../rules/bowl
import ../rules/census { Census }
import ../rules/seating { Stand }
import ./ground { arc, outline }

const meter_row = 5.9

pub view Banner(stand: Stand) {
  counted = play.stands[Int(stand)]
  note = counted.largest_camp()
  camp = camp_text(counted)
  color = if camp is none { colors.silent } else { colors.of_note(note) }

  <g
    class="banner"
    class.carried={counted.carrier() is not none}
    class.hushed={camp is none}
    style.color="{color}"
  >
    <Meter stand={stand} voices={counted.singing(note)} needed={counted.voices_to_carry()}/>
    <text>
      <textPath href="#name-{stand.name}" startOffset="50%">
        {stand.label}
        if camp is some(words) { " " <tspan>{words}</tspan> }
      </textPath>
    </text>
  </g>
}

// A stand with no singers has no camp to name.
fn camp_text(counted: Census) -> Text? {
  note = counted.largest_camp()
  if counted.singing(note) > 0 { "{note.label} {counted.singing(note)}" } else { none }
}

view Meter(stand: Stand, voices: Int, needed: Int) {
  live rail = outline(left_to_right(stand, meter_row))
  live baseline =
    outline(left_to_right(stand, meter_row + if is_southern(stand) { 1.0 } else { 0.55 }))

  <polyline class="rail" points={@rail}/>
  <polyline
    class="filled"
    points={@rail}
    pathLength={needed}
    stroke-dasharray="{voices} {seating.seats_per_stand}"
  />
  <path id="name-{stand.name}" d="M{@baseline}" fill="none"/>
}

// Clockwise is right to left in the south, where words would be upside down.
fn left_to_right(stand: Stand, row: F64) -> List<bowl.Point> {
  clockwise = arc(row, stand.turn_at(0.04), stand.turn_at(0.96))
  if is_southern(stand) { clockwise.reversed() } else { clockwise }
}

fn is_southern(stand: Stand) -> Bool { stand is :south_east | :south | :south_west }
