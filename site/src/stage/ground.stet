// What's under the fans: the field and the eight stands.
import ../rules/bowl { Point, center }
import ../rules/seating { Stand }

const front_edge = -0.75
const back_edge = F64(seating.rows) - 0.25
const mown_stripes = 12

pub view Ground() {
  <svg viewBox="0 0 {bowl.width} {bowl.height}" aria-hidden="true">
    <polygon class="concourse" points={outline(arc(back_edge + 0.55, 0.0, 1.0))}/>
    <polygon class="track" points={outline(arc(front_edge - 0.15, 0.0, 1.0))}/>
    <Field/>
    for stand in Stand.all {
      for row in 0..seating.rows {
        <polygon class="terrace" points={outline(terrace(stand, F64(row)))}/>
      }
    }
  </svg>
}

view Field() {
  <g transform="translate({center.x} {center.y})">
    <rect class="grass" x="-216" y="-122" width="432" height="244" rx="10"/>
    for stripe in 0..mown_stripes by 2 {
      <rect class="stripe" x={stripe * 34 - 204} y="-112" width="34" height="224"/>
    }
    <g class="chalk">
      <rect x="-204" y="-112" width="408" height="224"/>
      <path d="M0 -112V112 M-204 -58h58v116h-58 M204 -58h-58v116h58"/>
      <path d="M-204 -26h20v52h-20 M204 -26h-20v52h20"/>
      <circle r="34"/>
    </g>
  </g>
}

fn terrace(stand: Stand, row: F64) -> List<Point> {
  (from, to) = (stand.turn_at(0.025), stand.turn_at(0.975))
  arc(row - 0.47, from, to) + arc(row + 0.47, to, from)
}

// Points along a row, close enough together to pass for a curve.
pub fn arc(row: F64, from: F64, to: F64) -> List<Point> {
  steps = ((to - from).abs() * 160.0).to_int_clamped(1, 160)
  List.filled_by(steps + 1, step => bowl.point_at(row, from + (to - from) * F64(step) / F64(steps)))
}

pub fn outline(points: [Point]) -> Text {
  points.map(point => "{point.x.to_fixed(1)},{point.y.to_fixed(1)}").join(" ")
}
