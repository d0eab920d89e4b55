// A camp is everyone who's singing the same note, in whatever octave.
import ./crowd { Crowd, leader_earshot }
import ./fan { Fan }
import ./pitch { Note, note_of, octave }
import ./seating { Seat, Stand, seats_per_stand }

// Fewer voices than this can't carry a stand, however well they agree.
const quorum = 25

pub const cents_per_band = 20

// The camps are in the order of the notes.
pub type Census { pub readonly silent: Int, pub readonly camps: List<Int> }
  claim @camps.size == 12
  claim every size in @camps { size >= 0 }

spec fn is_in_camp(fan: Fan, camp: Int) -> Bool {
  fan.voice.sung is some(sung) and Int(note_of(sung)) == camp
}

pub fn count(fans: [Fan]) -> Census {
  claim result.silent == fans.count(fan => fan.voice.sung is none)
  claim every camp in 0..12 {
    result.camps[camp] == fans.count(fan => is_in_camp(fan, camp))
  }

  claim result.camps.sum() == fans.count(fan => fan.voice.sung is not none)
  claim result.silent + result.camps.sum() == fans.size

  var silent = 0, camps = List.filled(Note.all.size, 0)
  for fan in fans {
    if fan.voice.sung is some(sung) { camps[Int(note_of(sung))] += 1 } else { silent += 1 }
  }

  Census { silent, camps }
}

pub fn of_stadium(crowd: Crowd) -> Census {
  claim result.silent == crowd.fans.count(fan => fan.voice.sung is none)
  claim every camp in 0..12 {
    result.camps[camp] == crowd.fans.count(fan => is_in_camp(fan, camp))
  }

  claim result.silent + result.camps.sum() == 600

  count(crowd.fans)
}

// The silent fans, by their reasons.
pub data Silences { out_of_breath: Int, out_of_reach: Int, resting: Int }

pub fn Silences.total(self) -> Int { @out_of_breath + @out_of_reach + @resting }

pub fn silences(fans: [Fan]) -> Silences {
  claim result.out_of_breath == fans.count(fan => fan.voice.silence == :out_of_breath)
  claim result.out_of_reach == fans.count(fan => fan.voice.silence == :out_of_reach)
  claim result.resting == fans.count(fan => fan.voice.silence == :resting)

  // No silent fan is left out or counted twice, and no singer is among them.
  claim result.total() == fans.count(fan => fan.voice.sung is none)

  var out_of_breath = 0, out_of_reach = 0, resting = 0
  for fan in fans {
    match (fan.voice.silence else continue) {
      :out_of_breath => out_of_breath += 1
      :out_of_reach => out_of_reach += 1
      :resting => resting += 1
    }
  }

  Silences { out_of_breath, out_of_reach, resting }
}

// The north has the first 75 seats, and each stand after it has the next 75.
spec fn fans_in(crowd: Crowd, stand: Stand) -> [Fan] {
  crowd.fans[75 * Int(stand)..75 * Int(stand) + 75]
}

pub fn of_stand(crowd: Crowd, stand: Stand) -> Census {
  claim result.silent == fans_in(crowd, stand).count(fan => fan.voice.sung is none)
  claim every camp in 0..12 {
    result.camps[camp] == fans_in(crowd, stand).count(fan => is_in_camp(fan, camp))
  }

  claim result.camps.sum() == fans_in(crowd, stand).count(fan => fan.voice.sung is not none)
  claim result.silent + result.camps.sum() == 75

  first = Int(stand) * seats_per_stand
  count(crowd.fans[first..first + seats_per_stand])
}

// The fans who can hear a leader in this seat without a microphone.
pub fn near_leader(crowd: Crowd, seat: Seat) -> Census {
  count(seating.seats_within(leader_earshot, seat).map(listener => crowd.fans[listener]))
}

pub fn Census.singing(self, note: Note) -> Int { @camps[Int(note)] }

// Of two that are equal, it's the first from C.
pub fn Census.largest_camp(self) -> Note {
  claim every size in @camps { size <= @singing(result) }

  var largest = Note.c
  for note in Note.all {
    if @singing(note) > @singing(largest) { largest = note }
  }

  largest
}

// To carry a stand takes four in five of its singers. The silent aren't held against a note, or a
// stand with many fans who can't reach it could never be won.
pub fn Census.voices_to_carry(self) -> Int { max(quorum, (4 * @camps.sum()).ceil_div(5)) }

spec fn is_enough(stand: Census, voices: Int) -> Bool {
  voices >= 25 and 5 * voices >= 4 * stand.camps.sum()
}

// The note that carries the stand that this is a census of.
pub fn Census.carrier(self) -> Note? {
  claim every note: Note { (result == note) == is_enough(self, @camps[Int(note)]) }

  note = @largest_camp()
  if @singing(note) >= @voices_to_carry() { note } else { none }
}

// The most of these stands that any one note carries.
pub fn most_carried(stands: [Census]) -> Int {
  carriers = stands.filter_map(stand => stand.carrier())
  carriers.map(note => carriers.count(other => other == note)).max() else 0
}

// This goes by the fans themselves, so that a slip in a census can't change what it means.
spec fn carries(note: Note, fans: [Fan]) -> Bool {
  voices = fans.count(fan => is_in_camp(fan, Int(note)))
  voices >= 25 and 5 * voices >= 4 * fans.count(fan => fan.voice.sung is not none)
}

pub spec fn carries_every_stand(note: Note, crowd: Crowd) -> Bool {
  every stand in Stand.all { carries(note, fans_in(crowd, stand)) }
}

fn carrier_of(crowd: Crowd, stand: Stand) -> Note? {
  claim every note: Note { (result == note) == carries(note, fans_in(crowd, stand)) }

  of_stand(crowd, stand).carrier()
}

// The note that carries all eight stands at once.
pub fn unison(crowd: Crowd) -> Note? {
  claim never panics
  claim if result is some(note) { carries_every_stand(note, crowd) }
  claim every note: Note {
    if carries_every_stand(note, crowd) { result == note }
  }

  note = try carrier_of(crowd, :north)
  if Stand.all.all(stand => carrier_of(crowd, stand) == note) { note } else { none }
}

// A finer count than the camps, in bands that are centered on C and on each step above it.
pub fn spectrum(fans: [Fan]) -> List<Int> {
  claim result.sum() == fans.count(fan => fan.voice.sung is not none)

  var bands = List.filled(octave / cents_per_band, 0)
  for fan in fans {
    sung = fan.voice.sung else continue
    bands[(sung + cents_per_band / 2) % octave / cents_per_band] += 1
  }

  bands
}
