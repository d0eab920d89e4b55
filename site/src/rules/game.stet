// One try at leading a crowd, from the first note until all eight stands hold the same one, and
// then the chant that a winner can teach.
import ./census { carries_every_stand }
import ./chant { Chant, Chord, fewest_notes, has_listened }
import ./crowd { Call, Crowd, has_followed }
import ./difficulty { Difficulty }
import ./fan { has_chanted }
import ./hold { Hold, prolong }
import ./leader { Leader, has_counted_down, has_neared_aim, shortest_note }
import ./pitch { Note }
import ./recital { Recital, chants_next, has_recorded, part_in }
import ./seating { Seat, stand_of }
import ./ticks
import ./voice { has_breath, has_paid }

pub const ticks_to_hold = 3 * ticks.per_second

pub data Victory { note: Note, ticks_played: Int }

pub type Game {
  pub readonly leader: Leader = Leader(),
  pub readonly crowd: Crowd,
  // The crowd sings from the start, but only the ticks since the leader's first note are played.
  pub readonly age: Int = 0,
  pub readonly ticks_played: Int = 0,
  // The note that's carrying every stand.
  pub readonly hold: Hold? = none,
  pub readonly victory: Victory? = none,
  pub readonly chant: Chant? = none,
  pub readonly recital: Recital? = none,
  // The crowd after each tick so far, with the latest first. Only proofs have it.
  past: ProofOnly<List<Crowd>> = proof_only([]),
}
  // A hold counts exactly the latest ticks in which its note has carried every stand.
  claim if @hold is some(hold) {
    hold.ticks >= 1
      and has_held(@past, hold.note, hold.ticks)
      and not has_held(@past, hold.note, hold.ticks + 1)
  }
  claim every note: Note {
    if has_held(@past, note, 1) { @hold?.note == note }
  }
  claim @ticks_played >= 0
  claim if @victory is some(won) { won.ticks_played == @ticks_played }
  claim if @chant is not none { @victory is not none }
  // What's sung back is the chant that was written, whose next note will have all twenty ticks to
  // go.
  claim if @recital is some(recital) {
    @chant is some(chant) and chant.notes == recital.notes and chant.past.size == 0
  }
  // A chanting fan sings only the current beat's note.
  claim every seat: Seat {
    if @recital is some(recital)
        and recital.chanters[seat]
        and @crowd.fans[seat].voice.sung is some(sung) {
      part_in(recital.notes, recital.tick) is some(part) and (sung - part) % 1200 == 0
    }
  }

spec fn has_held(past: [Crowd], note: Note, count: Int) -> Bool {
  count <= past.size and every ago in 0..count { carries_every_stand(note, past[ago]) }
}

pub fn Game.new(seed: Int, difficulty: Difficulty) -> Game {
  claim result.victory is none and result.ticks_played == 0 and result.past.size == 0
  claim not result.leader.is_held and result.leader.ticks_owed == 0
  claim result.chant is none and result.recital is none

  Game { crowd: Crowd(seed, difficulty) }
}

pub fn Game.has_begun(self) -> Bool { @ticks_played > 0 }

// These five are all the ways to steer the leader between ticks, and none of them touches a voice.
pub fn Game.press(edit self) {
  claim is_only_steered(old self, self) and @leader.is_held and @leader.ticks_owed == 10

  @leader.is_held = true
  @leader.ticks_owed = shortest_note
}

pub fn Game.release(edit self) {
  claim is_only_steered(old self, self) and not @leader.is_held
  claim @leader.ticks_owed == old @leader.ticks_owed

  @leader.is_held = false
}

// Ends the note at once, however short it has been.
pub fn Game.cut_off(edit self) {
  claim is_only_steered(old self, self) and not @leader.is_held and @leader.ticks_owed == 0

  @leader.is_held = false
  @leader.ticks_owed = 0
}

pub fn Game.move_to(edit self, seat: Seat) {
  claim is_only_steered(old self, self) and @leader.seat == seat
  claim has_same_press(old @leader, @leader)

  @leader.seat = seat
}

pub fn Game.aim_at(edit self, cents: Int) {
  claim is_only_steered(old self, self) and @leader.aim == cents.clamp(4400, 8000)
  claim has_same_press(old @leader, @leader)

  @leader.aim_at(cents)
}

spec fn is_only_steered(before: Game, after: Game) -> Bool {
  identical(after, Game { ..before, leader: after.leader })
    and identical(after.leader.voice, before.leader.voice)
}

spec fn has_same_press(before: Leader, after: Leader) -> Bool {
  after.is_held == before.is_held and after.ticks_owed == before.ticks_owed
}

// The chant's buttons change nothing but the chant.
pub fn Game.teach(edit self) {
  claim is_only_taught(old self, self)
  claim if old @victory is not none and old @chant is none {
    @recital is none and @chant is some(chant) and chant.notes.size == 0 and chant.past.size == 0
  } else {
    identical(self, old self)
  }

  if @victory is not none and @chant is none { @chant = Chant() }
}

pub fn Game.undo(edit self) {
  claim is_only_taught(old self, self)
  claim if old @chant is some(before) and old @recital is none {
    @chant is some(after)
      and @recital is none
      and after.notes == before.notes[..max(0, before.notes.size - 1)]
      and after.past.size == 0
  } else {
    identical(self, old self)
  }

  if @recital is not none { return }
  if edit @chant is some(chant) { chant.undo() }
}

pub fn Game.sing_back(edit self) {
  claim is_only_taught(old self, self)
  claim if old @chant is some(chant) and chant.notes.size >= 3 and old @recital is none {
    @recital is some(recital)
      and recital.notes == chant.notes
      and recital.tick == 0
      and not recital.is_learned
      and Int(recital.first_stand) == @leader.seat / 75
  } else {
    identical(self, old self)
  }

  if @recital is not none { return }
  if edit @chant is some(chant) and chant.notes.size >= fewest_notes {
    chant.restart_count()
    @recital = Recital(chant.notes, stand_of(@leader.seat))
  }
}

pub fn Game.stop(edit self) {
  claim identical(self, Game { ..old self, recital: none })

  @recital = none
}

spec fn is_only_taught(before: Game, after: Game) -> Bool {
  identical(after, Game { ..before, chant: after.chant, recital: after.recital })
}

// A victory stops the clock, and gives the leader the stadium's microphone.
pub fn Game.tick(edit self) {
  // Everyone pays for their song, and the leader sings just when they try to and have the breath.
  claim every seat in 0..600 {
    has_paid((old @crowd).fans[seat].voice, @crowd.fans[seat].voice)
  }

  claim has_paid(old @leader.voice, @leader.voice)
  claim (@leader.voice.sung is not none)
    == ((old @leader.is_held or old @leader.ticks_owed > 0) and has_breath(old @leader.voice))
  claim has_counted_down(old @leader, @leader)
  claim has_neared_aim(old @leader, @leader)

  // Chanters keep to the beat. The others follow the pitch that the leader really sings, with no
  // microphone before a victory.
  claim every seat: Seat {
    call = @leader.voice.sung.map(pitch => Call {
      seat: old @leader.seat,
      pitch,
      is_amplified: old @victory is not none,
    })

    if @recital is some(recital) and recital.chanters[seat] {
      has_chanted((old @crowd).fans[seat], @crowd.fans[seat], part_in(recital.notes, recital.tick))
    } else {
      has_followed(old @crowd, @crowd, seat, call)
    }
  }

  // A game is won just when one note has carried every stand for 60 ticks in a row, and it stays
  // won.
  claim identical(@past, [@crowd] + old @past)
  claim if old @victory is none {
    every note: Note {
      (@victory?.note == note) == (@ticks_played > 0 and has_held(@past, note, 60))
    }
  }

  claim if old @victory is not none { @victory == old @victory }

  // The clock runs from the leader's first note until the victory, whose time it gives.
  claim if old @victory is none and (old @ticks_played > 0 or @leader.voice.sung is not none) {
    @ticks_played == old @ticks_played + 1
  } else {
    @ticks_played == old @ticks_played
  }

  // A chant is written from what the leader and the crowd really sang, except while it's sung back.
  claim if old @chant is some(before) and old @recital is none {
    @chant is some(after)
      and has_listened(before, after, Chord { leader: @leader.voice.sung, crowd: @crowd })
  } else {
    identical(@chant, old @chant)
  }

  // A recital goes on by a tick, and fans join it or drop out by what was sung in the tick before.
  claim if old @recital is some(before) {
    @recital is some(after)
      and has_recorded(before, after, Chord { leader: @leader.voice.sung, crowd: @crowd })
      and every seat: Seat {
        after.chanters[seat] == chants_next(before, old @crowd, old @leader, seat)
      }
  } else {
    @recital is none
  }

  @age += 1
  chorus = @recital?.next_chorus(@crowd, @leader)
  @leader.tick()
  @crowd.tick(
    @leader.call().map(call => Call { ..call, is_amplified: @victory is not none }),
    chorus: chorus,
  )
  @past = proof_only([@crowd] + @past)
  @hold = census.unison(@crowd).map(note => prolong(@hold, note))
  if edit @recital is some(recital) and chorus is some(sung) {
    recital.record(sung, @leader.voice.sung, @crowd)
  } else if edit @chant is some(chant) {
    chant.listen(@leader.voice.sung, @crowd)
  }

  if @victory is not none or (not @has_begun() and @leader.call() is none) { return }

  @ticks_played += 1
  if @hold is some(hold) and hold.ticks >= ticks_to_hold {
    @victory = Victory { note: hold.note, ticks_played: @ticks_played }
  }
}
