// Every sound in the stadium comes from a Voice, so the fans and the leader obey the same rules.
import ./pitch { Pitch }
import ./vocal_range { VocalRange }

// Breath is measured in ticks of singing, and a tick of silence brings back this much.
const breath_regained = 5

pub type Lungful = Int where 2 <= it <= 1000

pub type Voice {
  pub readonly range: VocalRange,
  pub readonly lungful: Lungful,
  pub readonly breath: Int,
  // Whoever runs out of breath stays quiet until their lungs are full again.
  pub readonly is_winded: Bool,
  // The pitch that they have in mind, and the one that comes out during this tick.
  pub readonly wanted: Pitch,
  pub readonly sung: Pitch?,
}
  claim 0 <= @breath <= @lungful
  // Nobody sings without breath.
  claim if @sung is not none { @breath > 0 and not @is_winded }
  // Nobody sings anything but the nearest reachable octave of the pitch that they want.
  claim if @sung is not none { @sung == @range.reach(@wanted) }

pub fn Voice.new(range: VocalRange, lungful: Lungful, wanted: Pitch, spent: Size = 0) -> Voice {
  require spent <= lungful

  Voice { range, lungful, breath: lungful - spent, is_winded: false, wanted, sung: none }
}

// What one tick may do to a voice. Song costs a tick of breath, and silence brings back at most
// five. The winded stay quiet until they're full, and nobody's range or lungs ever change.
pub spec fn has_paid(before: Voice, after: Voice) -> Bool {
  after.range == before.range
    and after.lungful == before.lungful
    and (after.sung is none or after.breath == before.breath - 1)
    and after.breath <= before.breath + 5
    and (not before.is_winded or after.is_winded or after.breath == after.lungful)
}

pub spec fn has_breath(voice: Voice) -> Bool { not voice.is_winded and voice.breath > 1 }

// Tries to sing for one tick.
pub fn Voice.sing(edit self, wanted: Pitch) {
  claim @sung == (if has_breath(old self) { @range.reach(wanted) } else { none })
  claim has_paid(old self, self) and @wanted == wanted

  // A voice is winded by a note that it hasn't the breath for, and recovers even if it keeps
  // trying.
  claim if not old @is_winded {
    @is_winded == (old @breath <= 1 and @range.reach(wanted) is not none)
  }

  claim if old @is_winded { @breath > old @breath or not @is_winded }

  @wanted = wanted
  @sung = none
  reached = @range.reach(wanted)
  if @is_winded or reached is none {
    @rest()
  } else if @breath > 1 {
    @breath -= 1
    @sung = reached
  } else {
    @breath = 0
    @is_winded = true
  }
}

// Breathes in for one tick.
pub fn Voice.rest(edit self) {
  claim @sung is none and has_paid(old self, self)
  claim @breath > old @breath or @breath == @lungful

  @sung = none
  @breath = min(@breath + breath_regained, @lungful)
  if @breath == @lungful { @is_winded = false }
}
