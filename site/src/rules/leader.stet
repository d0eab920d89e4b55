// The player's voice. The leader isn't one of the 600, and so isn't counted in a camp.
import ./crowd { Call }
import ./pitch { Note, Pitch, in_tune, note_of }
import ./seating { Seat }
import ./ticks
import ./vocal_range { VocalRange }
import ./voice { Voice, has_breath, has_paid }

pub const range = VocalRange { low: 4400, high: 8000 }

const first_pitch = 6200
const first_seat = 339
const lungful = 12 * ticks.per_second
const cents_per_tick = 50

// An aim that's left alone for this long settles on the nearest note.
const ticks_to_settle = 6

// Even a tap tries to sing for this long, so that it can be heard.
pub const shortest_note = 10

pub type Leader {
  pub seat: Seat,
  // Whether a seat or Space is being held, and how much of the latest press's shortest note is
  // left.
  pub is_held: Bool = false,
  pub ticks_owed: Size = 0,
  pub readonly voice: Voice,
  pub readonly aim: Pitch,
  ticks_since_aiming: Int,
}
  // The leader has twelve seconds of breath, and can reach whatever they aim at.
  claim @voice.lungful == 240
  claim @voice.range == range and range.low <= @aim <= range.high

pub fn Leader.new() -> Leader {
  voice = Voice(range, lungful, first_pitch)
  Leader { seat: first_seat, voice, aim: first_pitch, ticks_since_aiming: 0 }
}

pub fn Leader.aim_at(edit self, cents: Int) {
  claim identical(@voice, old @voice)

  @aim = cents.clamp(range.low, range.high)
  @ticks_since_aiming = 0
}

// In a tick, the aim stays on its note, and the voice comes half a semitone nearer until it's
// there.
pub spec fn has_neared_aim(before: Leader, after: Leader) -> Bool {
  gap = (after.aim - (before.voice.sung else after.aim)).abs()
  in_tune(after.aim) == in_tune(before.aim)
    and (if after.voice.sung is some(sung) {
      (after.aim - sung).abs() == max(0, gap - 50)
    } else {
      true
    })
}

// A tick counts toward a press's shortest note even if it's silent, so none is made up later.
pub spec fn has_counted_down(before: Leader, after: Leader) -> Bool {
  after.ticks_owed == max(0, before.ticks_owed - 1) and after.is_held == before.is_held
}

pub fn Leader.is_trying(self) -> Bool { @is_held or @ticks_owed > 0 }

// A voice that is already singing glides to its aim, and one that is silent starts right on it.
pub fn Leader.tick(edit self) {
  claim has_paid(old @voice, @voice)
  claim (@voice.sung is not none) == (old @is_trying() and has_breath(old @voice))
  claim has_neared_aim(old self, self)
  claim has_counted_down(old self, self)

  @ticks_since_aiming += 1
  if @ticks_since_aiming >= ticks_to_settle { @aim = in_tune(@aim) }
  if not @is_trying() {
    @voice.rest()
  } else if @voice.sung is some(sung) {
    @voice.sing(pitch.slide(sung, @aim, cents_per_tick))
  } else {
    @voice.sing(@aim)
  }

  if @ticks_owed > 0 { @ticks_owed -= 1 }
}

// What the leader is singing, or else is about to.
pub fn Leader.current_pitch(self) -> Pitch { @voice.sung else @aim }

pub fn Leader.note(self) -> Note { note_of(@current_pitch()) }

pub fn Leader.call(self) -> Call? { Call { seat: @seat, pitch: try @voice.sung } }
