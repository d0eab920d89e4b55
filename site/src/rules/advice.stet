// What the leader should do next. The plan is always the same: pick a home note, go and meet each
// camp that's too far from it in pitch, and glide that camp home.
import ./census { Census }
import ./fan { Ear }
import ./game { Game }
import ./leader
import ./pitch { Note, Pitch, interval, semitone }
import ./seating { Stand }

// Fewer fans than this aren't worth a detour.
const handful = 5

// A camp has to be this far ahead of the leader's own to be a better home.
const clear_lead = 25

pub type Way = up | down

pub type Advice =
  | begin
  | breathe
  | go_to(stand: Stand, home: Note)
  | meet(camp: Note, way: Way)
  | wait
  | bring(home: Note, way: Way)
  | hold(note: Note)
  | enjoy

pub fn for_game(game: Game, ear: Ear) -> Advice {
  if not game.has_begun() { return :begin }
  if game.victory is not none { return :enjoy }
  if game.hold is some(hold) { return :hold(hold.note) }
  if game.leader.voice.is_winded { return :breathe }

  home = home_note(game)
  if game.leader.call() is some(call) {
    nearby = census.near_leader(game.crowd, call.seat)
    if while_singing(call.pitch, home, nearby, ear) is some(advice) { return advice }
  }

  weakest = Stand.all.min_by(stand => margin(census.of_stand(game.crowd, stand), home))
  :go_to(weakest else panic("there are stands"), home)
}

fn margin(stand: Census, note: Note) -> Int { stand.singing(note) - stand.voices_to_carry() }

fn home_note(game: Game) -> Note {
  stadium = census.of_stadium(game.crowd)
  (own, largest) = (game.leader.note(), stadium.largest_camp())
  if stadium.singing(largest) >= stadium.singing(own) + clear_lead { largest } else { own }
}

// There's none once nothing is left to do from this seat.
fn while_singing(sung: Pitch, home: Note, nearby: Census, ear: Ear) -> Advice? {
  far_notes = Note.all.filter(note => interval(pitch_of(home), pitch_of(note)).abs() > ear)
  if far_notes.max_by(note => nearby.singing(note)) is some(camp)
      and nearby.singing(camp) >= handful {
    gap = interval(sung, pitch_of(camp)).abs()
    if gap > ear { return :meet(camp, way_to(sung, camp)) }
    if gap > semitone { return :wait }
  }

  if pitch.note_of(sung) != home { return :bring(home, way_to(sung, home)) }
  on_their_way =
    nearby.camps.sum() - nearby.singing(home) - far_notes.sum(note => nearby.singing(note))
  if on_their_way >= handful { :wait } else { none }
}

fn pitch_of(note: Note) -> Pitch { pitch.lowest + Int(note) * semitone }

// It's the shorter way, unless that would leave the leader's range.
fn way_to(from: Pitch, note: Note) -> Way {
  gap = interval(from, pitch_of(note))
  if (gap > 0) == leader.range.has(from + gap) { :up } else { :down }
}

pub fn Advice.words(self) -> Text {
  match self {
    :begin => "Press and hold any seat to sing. Drag up or down to change your pitch."
    :breathe => "You're out of breath. Let go between notes to save it."
    :go_to(stand, home) =>
      "{home.label} is weakest in the {stand.label} stand. Sing among its other colors."
    :meet(camp, way) =>
      "The fans here on {camp.label} are too far off to follow. Drag {way.name} to meet them."
    :wait => "Stay on that note. They're coming to you."
    :bring(home, way) => "Now glide gently {way.name} to {home.label}, the biggest camp."
    :hold(note) => "All eight stands are on {note.label}. Hold it!"
    :enjoy => "You've won the microphone. Glide gently, and the whole stadium follows."
  }
}
