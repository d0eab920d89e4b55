// Every sound in the stadium comes from a Voice, so the fans and the leader obey the same rules.
import ./pitch { Pitch }
import ./vocal_range { VocalRange }

// Breath is measured in ticks of singing, and a tick of silence brings back this much.
const breath_regained = 5

pub type Lungful = Int where 2 <= it <= 1000

// Why a voice is silent in a tick. One that's resting isn't trying for any pitch.
pub type Silence = out_of_breath | out_of_reach | resting

pub type Voice {
  pub readonly range: VocalRange,
  pub readonly lungful: Lungful,
  pub readonly breath: Int,
  // Whoever runs out of breath stays quiet until their lungs are full again.
  pub readonly is_winded: Bool,
  // The pitch that they have in mind, and the one that comes out during this tick.
  pub readonly wanted: Pitch,
  pub readonly sung: Pitch?,
  // This can't be worked out afterward. In the tick that fills their lungs a voice is still silent
  // but no longer winded, and one that's resting still has its last pitch in mind.
  pub readonly silence: Silence? = :resting,
}
  claim 0 <= @breath <= @lungful
  // Nobody sings without breath.
  claim if @sung is not none { @breath > 0 and not @is_winded }
  // Nobody sings anything but the nearest reachable octave of the pitch that they want.
  claim if @sung is not none { @sung == @range.reach(@wanted) }
  // Every silence has a reason, and no singer is given one.
  claim (@silence is none) == (@sung is not none)
  // Nobody is told that they can't reach a pitch that they could sing in some octave.
  claim if @silence == :out_of_reach {
    every other in @range.low..=@range.high { (other - @wanted) % 1200 != 0 }
  }
  // Nobody stays winded once their lungs are full.
  claim if @is_winded { @breath < @lungful }

pub fn Voice.new(range: VocalRange, lungful: Lungful, wanted: Pitch, spent: Size = 0) -> Voice {
  require spent <= lungful

  Voice { range, lungful, breath: lungful - spent, is_winded: false, wanted, sung: none }
}

// What one tick may do to a voice. Song costs a tick of breath, and silence brings back at most
// five. The winded stay quiet until they're full, and nobody's range or lungs ever change.
pub spec fn has_paid(before: Voice, after: Voice) -> Bool {
  after.range == before.range
    and after.lungful == before.lungful
    and (after.sung is none or after.breath == before.breath - 1)
    and after.breath <= before.breath + 5
    and (not before.is_winded or after.is_winded or after.breath == after.lungful)
}

pub spec fn has_breath(voice: Voice) -> Bool { not voice.is_winded and voice.breath > 1 }

// A voice is out of breath from the tick in which it runs out, through the one that fills its
// lungs, whatever it wants. Any other is silent only if it isn't trying, or can't reach its pitch.
pub spec fn has_true_reason(before: Voice, after: Voice, is_trying: Bool) -> Bool {
  has_run_out = before.breath <= 1 and after.breath == 0
  is_out_of_breath = before.is_winded or has_run_out
  is_reachable = after.range.reach(after.wanted) is not none
  after.is_winded == (is_out_of_breath and after.breath < after.lungful)
    and (after.silence == :out_of_breath) == is_out_of_breath
    and (after.silence == :out_of_reach)
      == (not is_out_of_breath and is_trying and not is_reachable)
    and (after.silence == :resting) == (not is_out_of_breath and not is_trying)
}

// Tries to sing for one tick.
pub fn Voice.sing(edit self, wanted: Pitch) {
  claim @sung == (if has_breath(old self) { @range.reach(wanted) } else { none })
  claim has_paid(old self, self) and @wanted == wanted
  claim has_true_reason(old self, self, true)

  // A voice is winded by a note that it hasn't the breath for, and recovers even if it keeps
  // trying.
  claim if not old @is_winded {
    @is_winded == (old @breath <= 1 and @range.reach(wanted) is not none)
  }

  claim if old @is_winded { @breath > old @breath or not @is_winded }

  reached = @range.reach(wanted)
  if @is_winded {
    @rest()
  } else if reached is none {
    @rest()
    @silence = :out_of_reach
  } else if @breath > 1 {
    @breath -= 1
    @sung = reached
    @silence = none
  } else {
    @breath = 0
    @is_winded = true
    @sung = none
    @silence = :out_of_breath
  }

  @wanted = wanted
}

// Breathes in for one tick.
pub fn Voice.rest(edit self) {
  claim @sung is none and has_paid(old self, self)
  claim @breath > old @breath or @breath == @lungful
  claim has_true_reason(old self, self, false)

  @sung = none
  @silence = if @is_winded { :out_of_breath } else { :resting }
  @breath = min(@breath + breath_regained, @lungful)
  if @breath == @lungful { @is_winded = false }
}
