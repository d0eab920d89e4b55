// The people who stand out from the crowd.
import ../colors
import ../play
import ../rules/crowd { leader_earshot }
import ../rules/rival { loyalty }
import ../rules/seating
import ./ground { arc, outline }

pub view LeaderMarker() {
  leader = play.game.leader
  point = seating.places[leader.seat].point
  color = colors.of_pitch(leader.current_pitch())
  breath_left = 100 * leader.voice.breath / leader.voice.lungful

  <g
    class="leader"
    class.singing={leader.call() is not none}
    transform="translate({point.x.round()} {point.y.round()})"
    style.color="{color}"
  >
    if play.game.victory is none { <circle class="earshot" r={leader_earshot}/> }
    for ripple in 0..3 {
      <circle class="ripple" r={leader_earshot} style.animation-delay="{ripple * 400}ms"/>
    }
    <circle class="backing" r="26"/>
    <circle class="gauge" r="22.5" pathLength="100" stroke-dasharray="{breath_left} 100"/>
    <circle class="face" r="18"/>
    <text>{leader.note().label}</text>
  </g>
}

// The winner's microphone reaches every seat.
pub view AmplifiedEarshot() {
  <polygon class="earshot" points={outline(arc(F64(seating.rows) - 0.5, 0.0, 1.0))}/>
}

// A ring round a rival shows how much longer they'll go along with the leader.
pub view RivalMarkers() {
  for seat, rival in play.game.crowd.rivals {
    point = seating.places[seat].point
    sung = play.game.crowd.fans[seat].voice.sung
    color = sung.map(colors.of_pitch) else colors.silent

    <g
      class="rival"
      class.loyal={rival.is_loyal()}
      class.silent={sung is none}
      transform="translate({point.x.round()} {point.y.round()})"
      style.color="{color}"
    >
      <circle class="backing" r="20"/>
      <circle class="face" r="16"/>
      <circle
        class="gauge"
        r="17"
        pathLength={loyalty}
        stroke-dasharray="{rival.loyal_ticks} {loyalty}"
      />
      <path class="megaphone" d="M-10 -4h5l13 -6v18l-10 -4.5v7h-4v-8h-4z"/>
    </g>
  }
}
