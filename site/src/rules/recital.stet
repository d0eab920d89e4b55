// A chant being sung back, round after round, as it spreads through the crowd.
import ./census { carries_every_stand }
import ./chant { Chord, fewest_notes, most_notes }
import ./crowd { Chorus, Crowd }
import ./leader { Leader }
import ./pitch { Pitch, note_of }
import ./seating { Seat, Stand, attendance, is_neighbor, seats_per_stand, stand_of }

pub const ticks_per_beat = 15
const neighbors_to_join = 3

pub type Recital {
  pub readonly notes: List<Pitch>,
  pub readonly first_stand: Stand,
  // Which tick of its round the latest was, from 1. It's 0 only before the first round.
  pub readonly tick: Size,
  // Whether each seat's fan was chanting in that tick.
  pub readonly chanters: List<Bool>,
  // Whether the crowd has sung this round so far by itself, and whether it ever has a whole one.
  is_unaided: Bool = true,
  pub readonly is_learned: Bool = false,
  // This round's ticks so far, in order. Only proofs have it.
  pub readonly round: ProofOnly<List<Chord>> = proof_only([]),
}
  claim 3 <= @notes.size <= 8 and @tick <= 15 * (@notes.size + 1)
  claim @chanters.size == 600
  claim if @tick == 0 {
    every seat: Seat { not @chanters[seat] }
  }
  claim @round.size == @tick and @is_unaided == is_sung_unaided(@notes, @round)

// The leader is silent throughout, and each note carries all eight stands on its beat's last tick.
spec fn is_sung_unaided(notes: [Pitch], round: [Chord]) -> Bool {
  every i in 0..round.size {
    round[i].leader is none
      and (i % 15 != 14
        or i / 15 >= notes.size
        or carries_every_stand(note_of(notes[i / 15]), round[i].crowd))
  }
}

pub fn Recital.new(take notes: List<Pitch>, first_stand: Stand) -> Recital {
  proved require fewest_notes <= notes.size <= most_notes

  Recital { notes, first_stand, tick: 0, chanters: List.filled(attendance, false) }
}

// The beats are numbered from 0, and the one after the last note is the rest.
pub fn Recital.beat(self) -> Int? {
  if @tick > 0 { (@tick - 1) / ticks_per_beat } else { none }
}

pub fn Recital.chanting(self) -> Int { @chanters.count(is_chanting => is_chanting) }

pub fn Recital.chanting_in(self, stand: Stand) -> Int {
  first = Int(stand) * seats_per_stand
  @chanters[first..first + seats_per_stand].count(is_chanting => is_chanting)
}

fn ticks_per_round(notes: [Pitch]) -> Int { ticks_per_beat * (notes.size + 1) }

fn Recital.next_tick(self) -> Size {
  if @tick == ticks_per_round(@notes) { 1 } else { @tick + 1 }
}

spec fn tick_after(recital: Recital) -> Int {
  if recital.tick == 15 * recital.notes.size + 15 { 1 } else { recital.tick + 1 }
}

// Each note has fifteen ticks of a round, and the rest has none.
pub spec fn part_in(notes: [Pitch], tick: Int) -> Pitch? {
  if 1 <= tick <= 15 * notes.size { notes[(tick - 1) / 15] } else { none }
}

spec fn is_held_back(crowd: Crowd, seat: Seat) -> Bool {
  any at, rival in crowd.rivals {
    rival.loyal_ticks <= 0 and (seat == at or is_neighbor(seat, at))
  }
}

spec fn is_called_in(recital: Recital, leader: Leader, seat: Seat) -> Bool {
  if recital.tick == 0 { return seat / 75 == Int(recital.first_stand) }
  seat / 75 == leader.seat / 75
    and leader.voice.sung is some(sung)
    and part_in(recital.notes, recital.tick) is some(part)
    and note_of(sung) == note_of(part)
}

// Who chants in the tick after this one. That changes only as a beat begins.
pub spec fn chants_next(recital: Recital, crowd: Crowd, leader: Leader, seat: Seat) -> Bool {
  if recital.tick % 15 != 0 { return recital.chanters[seat] }
  voices = crowd.neighbors[seat].count(
    other => recital.chanters[other] and crowd.fans[other].voice.sung is not none
  )
  not is_held_back(crowd, seat)
    and (recital.chanters[seat] or voices >= 3 or is_called_in(recital, leader, seat))
}

// The crowd and the leader are as the latest tick left them.
pub fn Recital.next_chorus(self, crowd: Crowd, leader: Leader) -> Chorus {
  claim result.part == part_in(@notes, tick_after(self))
  claim every seat: Seat {
    result.chanters[seat] == chants_next(self, crowd, leader, seat)
  }

  part = @notes.get((@next_tick() - 1) / ticks_per_beat)
  if @tick % ticks_per_beat != 0 { return Chorus { chanters: @chanters, part } }

  called = @stand_called_in(leader)
  chanters = List.filled_by(attendance, seat => {
    is_willing =
      @chanters[seat] or stand_of(seat) == called or @voices_near(crowd, seat) >= neighbors_to_join
    is_willing and not is_near_defiant_rival(crowd, seat)
  })

  Chorus { chanters, part }
}

fn Recital.stand_called_in(self, leader: Leader) -> Stand? {
  beat = @beat() else return @first_stand
  (sung, part) = (try leader.voice.sung, try @notes.get(beat))
  if note_of(sung) == note_of(part) { stand_of(leader.seat) } else { none }
}

fn Recital.voices_near(self, crowd: Crowd, seat: Seat) -> Int {
  crowd.neighbors[seat].count(
    other => @chanters[other] and crowd.fans[other].voice.sung is not none
  )
}

fn is_near_defiant_rival(crowd: Crowd, seat: Seat) -> Bool {
  crowd.rivals.any(
    (at, rival) => not rival.is_loyal() and (seat == at or crowd.neighbors[at].has(seat))
  )
}

// A chant is learned at the end of the first whole round that's sung unaided, and stays so.
pub spec fn has_recorded(before: Recital, after: Recital, chord: Chord) -> Bool {
  earlier = if after.tick == 1 { [] } else { before.round }
  is_whole = after.round.size == 15 * after.notes.size + 15
  after.tick == tick_after(before)
    and identical(after.round, earlier + [chord])
    and after.is_learned
      == (before.is_learned or (is_whole and is_sung_unaided(after.notes, after.round)))
}

// Moves on to the tick that this chorus, leader and crowd have just sung.
pub fn Recital.record(edit self, take chorus: Chorus, leader: Pitch?, crowd: Crowd) {
  claim has_recorded(old self, self, Chord { leader, crowd })
  claim @chanters == chorus.chanters and @notes == old @notes

  @tick = @next_tick()
  @chanters = chorus.chanters
  if @tick == 1 {
    @is_unaided = true
    @round = proof_only([])
  }

  @round = proof_only(@round + [Chord { leader, crowd }])
  is_missed = @tick % ticks_per_beat == 0
    and @notes.get((@tick - 1) / ticks_per_beat) is some(part)
    and census.unison(crowd) != note_of(part)
  if leader is not none or is_missed { @is_unaided = false }
  if @is_unaided and @tick == ticks_per_round(@notes) { @is_learned = true }
}
