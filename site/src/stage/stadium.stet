// The picture of the stadium, as layers that all share the bowl's plan.
import ../focus
import ../play
import ../rules/bowl
import ../rules/seating { Stand }
import ./banners { Banner }
import ./celebration { Celebration, Lap }
import ./controls
import ./fans { Fans }
import ./ground { Ground }
import ./ladder { DragLadder, SeatLadder }
import ./markers { AmplifiedEarshot, LeaderMarker, RivalMarkers }
import ./wheel { Wheel }

pub view Stadium() {
  <div
    class="stadium"
    id={focus.stadium_id}
    role="application"
    aria-label="The stadium. Hold Space to sing. Up and Down change the pitch, and Left and Right change seats."
    tabindex="0"
    autofocus
    on.pointerdown={controls.press(event)}
    on.pointermove={controls.move(event)}
    on.pointerup={controls.release(event)}
    on.pointercancel={controls.release(event)}
    on.contextmenu={event.prevent_default()}
    on.keydown={controls.key_down(event)}
    on.keyup={controls.key_up(event)}
    on.blur={controls.let_go()}
  >
    <Ground/>
    <Fans/>
    <svg class="overlay" viewBox="0 0 {bowl.width} {bowl.height}" aria-hidden="true">
      for stand in Stand.all { <Banner stand={stand}/> }
      <Wheel/>
      if play.game.hold is some(hold) { <Lap hold={hold}/> }
      if play.game.victory is not none { <AmplifiedEarshot/> }
      <RivalMarkers/>
      <LeaderMarker/>
    </svg>
    if controls.drag is some(drag) {
      <DragLadder drag={drag}/>
    } else if play.game.leader.is_held {
      <SeatLadder/>
    }
    if play.game.victory is not none { <Celebration headline="The stadium is yours"/> }
    if play.game.recital?.is_learned == true { <Celebration headline="They've got it!"/> }
  </div>
}
