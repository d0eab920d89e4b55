// The tune that a winner teaches, by holding each of its notes with the whole stadium.
import ./census { carries_every_stand }
import ./crowd { Crowd }
import ./hold { Hold, prolong }
import ./pitch { Note, Pitch, in_tune, note_of }

pub const ticks_to_write = 20
pub const fewest_notes = 3
pub const most_notes = 8

// What the leader and the crowd sang in one tick.
pub data Chord { leader: Pitch?, crowd: Crowd }

pub type Chant {
  pub readonly notes: List<Pitch>,
  // The note that the leader and all eight stands are holding together.
  shared: Hold?,
  // Each tick since the twenty were last restarted, with the latest first. Only proofs have it.
  pub readonly past: ProofOnly<List<Chord>>,
}
  claim @notes.size <= 8
  claim every written in @notes { written % 100 == 0 }
  claim every i in 1..@notes.size { note_of(@notes[i - 1]) != note_of(@notes[i]) }
  claim if @shared is some(hold) {
    hold.ticks >= 1
      and has_shared(@past, hold.note, hold.ticks)
      and not has_shared(@past, hold.note, hold.ticks + 1)
  }
  claim every note: Note {
    if has_shared(@past, note, 1) { @shared?.note == note }
  }

spec fn is_shared(chord: Chord, note: Note) -> Bool {
  chord.leader is some(sung) and note_of(sung) == note and carries_every_stand(note, chord.crowd)
}

spec fn has_shared(past: [Chord], note: Note, count: Int) -> Bool {
  count <= past.size and every ago in 0..count { is_shared(past[ago], note) }
}

pub fn Chant.new() -> Chant {
  claim result.notes.size == 0 and result.past.size == 0

  Chant { notes: [], shared: none, past: proof_only([]) }
}

// A tick writes the leader's pitch, in tune, just if its note is new, has room and has been shared
// for twenty ticks. Nothing else changes.
pub spec fn has_listened(before: Chant, after: Chant, chord: Chord) -> Bool {
  size = before.notes.size
  is_due = chord.leader is some(sung)
    and has_shared(after.past, note_of(sung), 20)
    and size < 8
    and (size == 0 or note_of(before.notes[size - 1]) != note_of(sung))
  written = if is_due and chord.leader is some(sung) { [in_tune(sung)] } else { [] }
  identical(after.past, [chord] + before.past) and after.notes == before.notes + written
}

pub fn Chant.listen(edit self, leader: Pitch?, crowd: Crowd) {
  claim has_listened(old self, self, Chord { leader, crowd })

  @past = proof_only([Chord { leader, crowd }] + @past)
  if leader is some(sung) and census.unison(crowd) == note_of(sung) {
    hold = prolong(@shared, note_of(sung))
    @shared = hold
    if hold.ticks >= ticks_to_write and can_follow(@notes, hold.note) { @notes.push(in_tune(sung)) }
  } else {
    @shared = none
  }
}

fn can_follow(notes: [Pitch], note: Note) -> Bool {
  notes.size < most_notes and notes.last().map(note_of) != note
}

// The note that's on its way to being written.
pub fn Chant.draft(self) -> Hold? {
  hold = try @shared
  if can_follow(@notes, hold.note) { hold } else { none }
}

pub fn Chant.undo(edit self) {
  claim @notes == (old @notes)[..max(0, old @notes.size - 1)] and @past.size == 0

  _ = @notes.pop()
  @restart_count()
}

pub fn Chant.restart_count(edit self) {
  claim @notes == old @notes and @past.size == 0

  @shared = none
  @past = proof_only([])
}
