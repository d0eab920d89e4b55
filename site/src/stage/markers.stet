// The people who stand out from the crowd.
import ../colors
import ../play
import ../rules/crowd { leader_earshot }
import ../rules/seating

pub view LeaderMarker() {
  leader = play.game.leader
  point = seating.places[leader.seat].point
  color = colors.of_pitch(leader.current_pitch())
  breath_left = 100 * leader.voice.breath / leader.voice.lungful

  <g
    class="leader"
    class.singing={leader.call() is not none}
    transform="translate({point.x.round()} {point.y.round()})"
    style.color="rgb({color.red} {color.green} {color.blue})"
  >
    <circle class="earshot" r={leader_earshot}/>
    for ripple in 0..3 {
      <circle class="ripple" r={leader_earshot} style.animation-delay="{ripple * 400}ms"/>
    }
    <circle class="backing" r="26"/>
    <circle class="breath" r="22.5" pathLength="100" stroke-dasharray="{breath_left} 100"/>
    <circle class="face" r="18"/>
    <text>{leader.note().label}</text>
  </g>
}
