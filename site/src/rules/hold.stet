// A win and a chant's note both take one note that's held without a break.
import ./pitch { Note }

// A note that's being held, and for how many ticks in a row.
pub data Hold { note: Note, ticks: Int }

pub fn prolong(hold: Hold?, note: Note) -> Hold {
  ticks_before = if hold is some(held) and held.note == note { held.ticks } else { 0 }
  Hold { note, ticks: ticks_before + 1 }
}
