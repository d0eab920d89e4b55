// Pitches are whole numbers of cents, which are hundredths of a semitone. Middle C is 6000.

pub const semitone = 100
pub const octave = 1200
pub const lowest = 2400
pub const highest = 9600

pub type Pitch = Int where lowest <= it <= highest

// A note is the same in every octave.
pub table Note | label: Str {
  c            | "C"
  c_sharp      | "C♯"
  d            | "D"
  e_flat       | "E♭"
  e            | "E"
  f            | "F"
  f_sharp      | "F♯"
  g            | "G"
  a_flat       | "A♭"
  a            | "A"
  b_flat       | "B♭"
  b            | "B"
}

// The nearest pitch that a piano has. Halfway between two, it's the higher.
pub fn in_tune(pitch: Pitch) -> Pitch {
  claim result % 100 == 0 and -50 < result - pitch <= 50

  (pitch + semitone / 2) / semitone * semitone
}

pub fn note_of(pitch: Pitch) -> Note {
  claim Int(result) * 100 == in_tune(pitch) % 1200

  Note.all[in_tune(pitch) % octave / semitone]
}

// How far to slide from one pitch to sing along with another, in whichever octave is closest.
pub fn interval(from: Pitch, to: Pitch) -> Int {
  claim -600 <= result < 600
  claim (from + result - to) % 1200 == 0

  (to - from + octave / 2).floor_mod(octave) - octave / 2
}

// Whether every note can be found within half an octave of this pitch.
pub fn has_room(pitch: Pitch) -> Bool { lowest + octave / 2 <= pitch <= highest - octave / 2 }

// Moves toward a target by at most `stride`, and never passes it.
pub fn slide(from: Pitch, to: Pitch, stride: u8) -> Pitch {
  claim min(from, to) <= result <= max(from, to)
  claim (result - from).abs() == min(Int(stride), (to - from).abs())

  to.clamp(from - stride, from + stride)
}

pub fn hertz(pitch: Pitch) -> F64 { 440.0 * (F64(pitch - 6900) / F64(octave)).exp2() }
