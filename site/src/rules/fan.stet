// One fan, who is pulled toward the nearby singers that are already close in pitch.
import ./pitch { Pitch, has_room, in_tune, interval, note_of }
import ./voice { Voice, has_breath, has_paid, has_true_reason }

// Fervor is how far someone is carried away. It passes between singers who are on the same note,
// and the calmer of the two follows the other, which is how a glide travels out from its leader.
pub const full_fervor = 1000
pub type Fervor = Int where 0 <= it <= full_fervor

const fervor_lost_in_passing = 80
const fervor_rise = 20
const fervor_fall = 10
const same_note_cents = 70

// A fan's own sense of tune counts for as much as four calm neighbors.
const calm_weight = 8
const tuning_weight = 4 * calm_weight

// How many cents away a pitch can be, and still count as close.
pub type Ear = Int where 0 <= it <= 600

// A singer, as someone nearby hears them. An ordinary fan has a strength of 1.
pub data Sound { pitch: Pitch, fervor: Fervor = 0, strength: u8 = 1, is_leader: Bool = false }

pub data Fan { voice: Voice, ear: Ear, fervor: Fervor = 0 }

// Octaves aside, what a fan wants moves by at most a quarter of a semitone in a tick. If they have
// the breath, they then sing its nearest reachable octave. They're always trying to.
pub spec fn has_glided(before: Fan, after: Fan) -> Bool {
  reached = before.voice.range.reach(after.voice.wanted)
  interval(before.voice.wanted, after.voice.wanted).abs() <= 25
    and after.voice.sung == (if has_breath(before.voice) { reached } else { none })
    and has_true_reason(before.voice, after.voice, true)
    and after.ear == before.ear
}

// A singer leaps to another octave only when their glide leaves their range.
pub spec fn has_kept_octave(before: Fan, after: Fan) -> Bool {
  from = before.voice.sung else return true
  to = after.voice.sung else return true
  (to - from).abs() <= 25 or not before.voice.range.has(from + interval(from, to))
}

pub spec fn is_close(fan: Fan, other: Pitch) -> Bool {
  interval(fan.voice.wanted, other).abs() <= fan.ear
}

pub spec fn is_toward(step: Int, gap: Int) -> Bool {
  (step > 0 and gap > 0) or (step < 0 and gap < 0)
}

// Listens and sings for one tick.
pub fn Fan.join_in(edit self, heard: [Sound]) {
  spec own = old @voice.wanted
  claim has_paid(old @voice, @voice)
  claim has_glided(old self, self)

  // A fan tries for the octave of a leader who's close, and otherwise a singer keeps their own.
  claim if heard.first_where(sound => sound.is_leader) is some(leader)
      and is_close(old self, leader.pitch)
      and has_room(leader.pitch) {
    (@voice.wanted - leader.pitch).abs() <= 600
  }

  claim has_kept_octave(old self, self)
    or any sound in heard { sound.is_leader and is_close(old self, sound.pitch) }

  // A fan leaves their note only toward someone who's close, and so keeps it if nobody is.
  claim if note_of(@voice.wanted) != note_of(own) {
    any sound in heard {
      is_close(old self, sound.pitch)
        and is_toward(interval(own, @voice.wanted), interval(own, sound.pitch))
    }
  }

  wanted = @in_chosen_octave(@pulled_pitch(heard), heard)
  @catch_fervor(heard)
  @voice.sing(wanted)
}

// A chanter goes straight to their part, as far as their range and breath allow. With no part,
// they're silent and breathe in.
pub spec fn has_chanted(before: Fan, after: Fan, part: Pitch?) -> Bool {
  (was, now) = (before.voice, after.voice)
  if after.ear != before.ear or not has_true_reason(was, now, part is not none) { return false }
  wanted = part else return now.sung is none
    and now.wanted == was.wanted
    and now.breath == min(was.breath + 5, was.lungful)

  now.wanted == wanted
    and now.sung == (if has_breath(was) { was.range.reach(wanted) } else { none })
}

// Chants for one tick. What a chanter hears can stir them, but doesn't pull.
pub fn Fan.chant(edit self, part: Pitch?, heard: [Sound]) {
  claim has_paid(old @voice, @voice)
  claim has_chanted(old self, self, part)

  @catch_fervor(heard)
  if part is some(wanted) { @voice.sing(wanted) } else { @voice.rest() }
}

pub fn Fan.sound(self) -> Sound? { Sound { pitch: try @voice.sung, fervor: @fervor } }

pub fn Fan.is_close_to(self, sound: Sound) -> Bool {
  interval(@voice.wanted, sound.pitch).abs() <= @ear
}

// A step toward the weighted middle of the close pitches.
fn Fan.pulled_pitch(self, heard: [Sound]) -> Pitch {
  spec own = @voice.wanted

  // A fan glides, and never jumps.
  claim (result - own).abs() <= 25

  // Only a close singer can move a fan off a note, however many or loud the others are.
  claim if in_tune(result) != in_tune(own) {
    any sound in heard {
      is_close(self, sound.pitch) and is_toward(result - own, interval(own, sound.pitch))
    }
  }

  from = @voice.wanted
  var weights = tuning_weight, pull = tuning_weight * (in_tune(from) - from)
  for sound in heard {
    weight = @weight_of(sound)
    weights += weight
    pull += weight * interval(from, sound.pitch)
  }

  middle = (from + pull / weights).clamp(pitch.lowest, pitch.highest)
  pitch.slide(from, middle, @stride())
}

fn Fan.weight_of(self, sound: Sound) -> Int {
  if not @is_close_to(sound) { return 0 }
  sound.strength * (calm_weight + max(0, sound.fervor - @fervor))
}

// Calm fans are slow to follow, so a quick glide leaves the far side of a camp behind.
fn Fan.stride(self) -> u8 { u8(2 + @fervor / 42) }

// This is the octave that a fan tries for. Their voice decides if they can reach it.
fn Fan.in_chosen_octave(self, own: Pitch, heard: [Sound]) -> Pitch {
  claim (result - own) % 1200 == 0

  guide = @octave_guide(heard) else return own
  Pitch.of(guide + interval(guide, own)) else own
}

// A fan comes in on the octave of whoever pulls hardest. Only the leader can change it in the
// middle of a note, or two neighbors could swap octaves in every tick.
fn Fan.octave_guide(self, heard: [Sound]) -> Pitch? {
  leader = heard.first_where(sound => sound.is_leader)
  if leader is some(sound) and @is_close_to(sound) { return sound.pitch }
  if @voice.sung is some(sung) { return sung }
  leading = try heard.max_by(sound => @weight_of(sound))
  if @weight_of(leading) > 0 { leading.pitch } else { none }
}

fn Fan.catch_fervor(edit self, heard: [Sound]) {
  @fervor = @fervor_on_offer(heard).clamp(@fervor - fervor_fall, @fervor + fervor_rise)
}

fn Fan.fervor_on_offer(self, heard: [Sound]) -> Fervor {
  var most: Fervor = 0
  for sound in heard {
    if interval(@voice.wanted, sound.pitch).abs() <= same_note_cents {
      most = max(most, sound.fervor - fervor_lost_in_passing)
    }
  }

  most
}
