// What the leader should do next. The plan for a win is always the same: pick a home note, go and
// meet each camp that's too far from it in pitch, and glide that camp home.
import ./census { Census }
import ./chant { Chant, fewest_notes, most_notes }
import ./fan { Ear }
import ./game { Game }
import ./leader
import ./pitch { Note, Pitch, interval, note_of, semitone }
import ./recital { Recital }
import ./seating { Stand, attendance }

// Fewer fans than this aren't worth a detour.
const handful = 5

// A camp has to be this far ahead of the leader's own to be a better home.
const clear_lead = 25

// A smaller camp than this isn't called the crowd.
const multitude = attendance / 4

pub type Way = up | down

pub type Advice =
  | begin
  | breathe
  | go_to(stand: Stand, home: Note)
  | meet(camp: Note, way: Way)
  | wait
  | bring(home: Note, way: Way)
  | hold(note: Note)
  | enjoy
  | write(is_long_enough: Bool)
  | move_on(written: Note, is_long_enough: Bool)
  | go_back(camp: Note, way: Way)
  | fetch(camp: Note, way: Way)
  | sing_back
  | spread(stand: Stand, note: Note)
  | win_over(rival: Note)
  | keep_quiet
  | listen

pub fn for_game(game: Game, ear: Ear) -> Advice {
  if not game.has_begun() { return :begin }
  if game.recital is some(recital) { return while_chanting(game, recital) }
  if game.chant is some(chant) { return while_teaching(game, chant, ear) }
  if game.victory is not none { return :enjoy }
  if game.hold is some(hold) { return :hold(hold.note) }
  if game.leader.voice.is_winded { return :breathe }

  home = home_note(game)
  if game.leader.call() is some(call) {
    nearby = census.near_leader(game.crowd, call.seat)
    if while_singing(call.pitch, home, nearby, ear) is some(advice) { return advice }
  }

  weakest = Stand.all.min_by(stand => margin(census.of_stand(game.crowd, stand), home))
  :go_to(weakest else panic("there are stands"), home)
}

fn margin(stand: Census, note: Note) -> Int { stand.singing(note) - stand.voices_to_carry() }

fn home_note(game: Game) -> Note {
  stadium = census.of_stadium(game.crowd)
  (own, largest) = (game.leader.note(), stadium.largest_camp())
  if stadium.singing(largest) >= stadium.singing(own) + clear_lead { largest } else { own }
}

// There's none once nothing is left to do from this seat.
fn while_singing(sung: Pitch, home: Note, nearby: Census, ear: Ear) -> Advice? {
  far_notes = Note.all.filter(note => interval(pitch_of(home), pitch_of(note)).abs() > ear)
  if far_notes.max_by(note => nearby.singing(note)) is some(camp)
      and nearby.singing(camp) >= handful {
    gap = interval(sung, pitch_of(camp)).abs()
    if gap > ear { return :meet(camp, way_to(sung, camp)) }
    if gap > semitone { return :wait }
  }

  if note_of(sung) != home { return :bring(home, way_to(sung, home)) }
  on_their_way =
    nearby.camps.sum() - nearby.singing(home) - far_notes.sum(note => nearby.singing(note))
  if on_their_way >= handful { :wait } else { none }
}

fn while_teaching(game: Game, chant: Chant, ear: Ear) -> Advice {
  if chant.notes.size == most_notes { return :sing_back }
  if left_behind(game, ear) is some(advice) { return advice }
  if game.leader.voice.is_winded { return :breathe }

  (note, is_long_enough) = (game.leader.note(), chant.notes.size >= fewest_notes)
  if chant.notes.last().map(note_of) == note {
    :move_on(note, is_long_enough)
  } else {
    :write(is_long_enough)
  }
}

// There's none unless so many fans are too far off to follow that some stand can't be carried.
fn left_behind(game: Game, ear: Ear) -> Advice? {
  own = game.leader.current_pitch()
  far_notes = Note.all.filter(note => interval(own, pitch_of(note)).abs() > ear)
  stands = Stand.all.map(stand => census.of_stand(game.crowd, stand))
  if stands.all(stand => 5 * far_notes.sum(note => stand.singing(note)) <= stand.camps.sum()) {
    return none
  }

  stadium = census.of_stadium(game.crowd)
  camp = try far_notes.max_by(note => stadium.singing(note))
  way = way_to(own, camp)
  if stadium.singing(camp) >= multitude { :go_back(camp, way) } else { :fetch(camp, way) }
}

fn while_chanting(game: Game, recital: Recital) -> Advice {
  if recital.is_learned { return :listen }
  for seat, rival in game.crowd.rivals {
    if not rival.is_loyal() {
      return :win_over(note_of(game.crowd.fans[seat].voice.wanted))
    }
  }

  if recital.chanting() == attendance { return :keep_quiet }

  // Before the first tick, no stand has any chanters.
  last = Stand.all.min_by(stand => (recital.chanting_in(stand), stand == recital.first_stand))
  :spread(last else panic("there are stands"), note_of(recital.notes[0]))
}

fn pitch_of(note: Note) -> Pitch { pitch.lowest + Int(note) * semitone }

// It's the shorter way, unless that would leave the leader's range.
fn way_to(from: Pitch, note: Note) -> Way {
  gap = interval(from, pitch_of(note))
  if (gap > 0) == leader.range.has(from + gap) { :up } else { :down }
}

pub fn Advice.words(self) -> Text {
  match self {
    :begin => "Press and hold any seat to sing. Drag up or down to change your pitch."
    :breathe => "You're out of breath. Let go between notes to save it."
    :go_to(stand, home) =>
      "{home.label} is weakest in the {stand.label} stand. Sing among its other colors."
    :meet(camp, way) =>
      "The fans here on {camp.label} are too far off to follow. Drag {way.name} to meet them."
    :wait => "Stay on that note. They're coming to you."
    :bring(home, way) => "Now glide gently {way.name} to {home.label}, the biggest camp."
    :hold(note) => "All eight stands are on {note.label}. Hold it!"
    :enjoy => "You've won the microphone. Glide gently and everyone follows, or teach a chant."
    :write(false) => "Sing a note with all eight stands, and hold it for a second to write it."
    :write(true) => "Hold a note with all eight stands to write it, or choose “Sing it back”."
    :move_on(written, false) =>
      "{written.label} is written. Glide gently to another note, and hold it."
    :move_on(written, true) =>
      "{written.label} is written. Glide gently to another note, or choose “Sing it back”."
    :go_back(camp, way) =>
      "Go back for the crowd. Drag {way.name} to {camp.label}, and then glide gently."
    :fetch(camp, way) =>
      "Some fans are left on {camp.label}. Glide gently {way.name} to fetch them."
    :sing_back => "That's all eight notes. Choose “Sing it back”."
    :spread(stand, note) =>
      "Let the chant spread, or hold {note.label} in the {stand.label} stand to bring it in."
    :win_over(rival) =>
      "A rival is keeping fans out of the chant. Sing {rival.label} to win them over."
    :keep_quiet => "Everyone is chanting. Stay silent for a whole round, and let them sing it."
    :listen => "They don't need you now. Sing along, or choose “Stop” to change the chant."
  }
}
