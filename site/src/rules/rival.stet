// A rival is a fan with a megaphone and a note of their own. The leader can win one over, but only
// for a while, and then they glide back to that note and split off whoever will follow.
import ./fan { Sound }
import ./pitch { Pitch, interval }
import ./ticks

pub const loyalty = 50 * ticks.per_second
pub const megaphone_strength = 10

const zeal = 560
const cents_per_tick = 5

pub data Rival { own_pitch: Pitch, loyal_ticks: Int = 0 }

pub fn Rival.is_loyal(self) -> Bool { @loyal_ticks > 0 }

pub fn Rival.tick(edit self, is_leader_close: Bool) {
  @loyal_ticks = if is_leader_close { loyalty } else { max(0, @loyal_ticks - 1) }
}

// The voice in a defiant rival's head, which drowns out the others and is always a step ahead.
pub fn Rival.urge(self, from: Pitch) -> Sound {
  home = (from + interval(from, @own_pitch)).clamp(pitch.lowest, pitch.highest)
  Sound { pitch: pitch.slide(from, home, cents_per_tick), fervor: zeal, strength: 255 }
}
