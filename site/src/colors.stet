// The twelve notes go once round the color wheel, so notes that are close look alike.
import ./rules/pitch { Note, Pitch, octave, semitone }

pub data Color { red: Int, green: Int, blue: Int }

pub const silent = Color { red: 52, green: 61, blue: 84 }

table channels(note: Note) -> (Int, Int, Int) {
  :c       => (255, 72, 88)
  :c_sharp => (255, 124, 66)
  :d       => (255, 180, 46)
  :e_flat  => (246, 232, 74)
  :e       => (164, 230, 56)
  :f       => (56, 212, 100)
  :f_sharp => (40, 226, 196)
  :g       => (52, 194, 255)
  :a_flat  => (72, 134, 255)
  :a       => (146, 114, 255)
  :b_flat  => (210, 96, 255)
  :b       => (255, 96, 190)
}

pub fn of_note(note: Note) -> Color {
  (red, green, blue) = channels(note)
  Color { red, green, blue }
}

// A pitch between two notes has a color between theirs.
pub fn of_pitch(sung: Pitch) -> Color {
  below = of_note(Note.all[sung % octave / semitone])
  above = of_note(Note.all[(sung + semitone) % octave / semitone])
  below.mixed_with(above, sung % semitone)
}

pub fn Color.mixed_with(self, other: Color, percent: Int) -> Color {
  Color {
    red: @red + (other.red - @red) * percent / 100,
    green: @green + (other.green - @green) * percent / 100,
    blue: @blue + (other.blue - @blue) * percent / 100,
  }
}

pub fn Color.css(self) -> Text { "rgb({@red} {@green} {@blue})" }

expect of_pitch(6900) == of_note(:a) and of_pitch(4500) == of_note(:a)
expect of_pitch(5950) == Color { red: 255, green: 84, blue: 139 }
