// The twelve notes go once round the color wheel, so notes that are close look alike.
//
// A style won't take a string, so these are Stet's own colors. Write one as `"{color}"`, whether
// it's for a style, a fill or a canvas.
import colors { Color, rgb }
import ./rules/pitch { Note, Pitch, octave, semitone }

pub const silent = rgb(52, 61, 84)
pub const white = rgb(255, 255, 255)

pub table of_note(note: Note) -> Color {
  :c       => rgb(255, 72, 88)
  :c_sharp => rgb(255, 124, 66)
  :d       => rgb(255, 180, 46)
  :e_flat  => rgb(246, 232, 74)
  :e       => rgb(164, 230, 56)
  :f       => rgb(56, 212, 100)
  :f_sharp => rgb(40, 226, 196)
  :g       => rgb(52, 194, 255)
  :a_flat  => rgb(72, 134, 255)
  :a       => rgb(146, 114, 255)
  :b_flat  => rgb(210, 96, 255)
  :b       => rgb(255, 96, 190)
}

// A pitch between two notes has a color between theirs.
pub fn of_pitch(sung: Pitch) -> Color {
  below = of_note(Note.all[sung % octave / semitone])
  above = of_note(Note.all[(sung + semitone) % octave / semitone])
  mix(below, above, sung % semitone)
}

pub fn mix(from: Color, to: Color, percent: Int) -> Color {
  rgb(
    mix_channel(from.red(), to.red(), percent),
    mix_channel(from.green(), to.green(), percent),
    mix_channel(from.blue(), to.blue(), percent),
  )
}

fn mix_channel(from: Int, to: Int, percent: Int) -> u8 { u8(from + (to - from) * percent / 100) }

expect of_pitch(6900) == of_note(:a) and of_pitch(4500) == of_note(:a)
expect of_pitch(5950) == rgb(255, 84, 139)
