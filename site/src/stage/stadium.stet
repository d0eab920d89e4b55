// The picture of the stadium, as layers that all share the bowl's plan.
import ./fans { Fans }
import ./ground { Ground }

pub view Stadium() {
  <div class="stadium">
    <Ground/>
    <Fans/>
  </div>
}
