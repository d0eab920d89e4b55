// One try at leading a crowd, from the first note until all eight stands hold the same one.
import ./census
import ./crowd { Call, Crowd }
import ./fixture { Fixture }
import ./leader { Leader }
import ./pitch { Note }
import ./ticks

pub const ticks_to_hold = 3 * ticks.per_second

// A note that has carried every stand, and for how many ticks in a row.
pub data Hold { note: Note, ticks: Int }

pub data Victory { note: Note, ticks_played: Int }

pub type Game {
  pub leader: Leader = Leader(),
  pub readonly crowd: Crowd,
  // The crowd sings from the start, but only the ticks since the leader's first note are played.
  pub readonly age: Int = 0,
  pub readonly ticks_played: Int = 0,
  pub readonly hold: Hold? = none,
  pub readonly victory: Victory? = none,
}

pub fn Game.new(seed: Int, fixture: Fixture) -> Game { Game { crowd: Crowd(seed, fixture) } }

pub fn Game.has_begun(self) -> Bool { @ticks_played > 0 }

// A victory stops the clock, and gives the leader the stadium's microphone.
pub fn Game.tick(edit self) {
  claim if old @victory is not none { @victory == old @victory }
  claim if old @victory is none and @victory is some(won) { census.unison(@crowd) == won.note }

  @age += 1
  @leader.tick()
  @crowd.tick(@leader.call().map(call => Call { ..call, is_amplified: @victory is not none }))
  @hold = census.unison(@crowd).map(note => prolong(@hold, note))
  if @victory is not none or (not @has_begun() and @leader.call() is none) { return }

  @ticks_played += 1
  if @hold is some(hold) and hold.ticks >= ticks_to_hold {
    @victory = Victory { note: hold.note, ticks_played: @ticks_played }
  }
}

fn prolong(hold: Hold?, note: Note) -> Hold {
  ticks_before = if hold is some(held) and held.note == note { held.ticks } else { 0 }
  Hold { note, ticks: ticks_before + 1 }
}
