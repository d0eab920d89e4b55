// A camp is everyone who's singing the same note, in whatever octave.
import ./crowd { Crowd, leader_earshot }
import ./fan { Fan }
import ./pitch { Note, note_of, octave }
import ./seating { Seat, Stand, seats_per_stand }

// Fewer voices than this can't carry a stand, however well they agree.
const quorum = 25

pub const cents_per_band = 20

// The camps are in the order of the notes.
pub type Census { pub readonly silent: Int, pub readonly camps: List<Int> }
  claim @camps.size == 12

spec fn is_in_camp(fan: Fan, camp: Int) -> Bool {
  fan.voice.sung is some(sung) and Int(note_of(sung)) == camp
}

pub fn count(fans: [Fan]) -> Census {
  claim result.silent == fans.count(fan => fan.voice.sung is none)
  claim every camp in 0..12 {
    result.camps[camp] == fans.count(fan => is_in_camp(fan, camp))
  }

  claim result.silent + result.camps.sum() == fans.size

  var silent = 0, camps = List.filled(Note.all.size, 0)
  for fan in fans {
    if fan.voice.sung is some(sung) { camps[Int(note_of(sung))] += 1 } else { silent += 1 }
  }

  Census { silent, camps }
}

pub fn of_stadium(crowd: Crowd) -> Census {
  claim result.silent == crowd.fans.count(fan => fan.voice.sung is none)
  claim every camp in 0..12 {
    result.camps[camp] == crowd.fans.count(fan => is_in_camp(fan, camp))
  }

  claim result.silent + result.camps.sum() == 600

  count(crowd.fans)
}

pub fn of_stand(crowd: Crowd, stand: Stand) -> Census {
  claim result.silent + result.camps.sum() == 75

  first = Int(stand) * seats_per_stand
  count(crowd.fans[first..first + seats_per_stand])
}

// The fans who can hear a leader in this seat.
pub fn near_leader(crowd: Crowd, seat: Seat) -> Census {
  count(seating.seats_within(leader_earshot, seat).map(listener => crowd.fans[listener]))
}

pub fn Census.singing(self, note: Note) -> Int { @camps[Int(note)] }

// Of two that are equal, it's the first from C.
pub fn Census.largest_camp(self) -> Note {
  claim every size in @camps { size <= @singing(result) }

  var largest = Note.c
  for note in Note.all {
    if @singing(note) > @singing(largest) { largest = note }
  }

  largest
}

// To carry a stand takes four in five of its singers. The silent aren't held against a note, or a
// stand with many fans who can't reach it could never be won.
pub fn Census.voices_to_carry(self) -> Int { max(quorum, (4 * @camps.sum()).ceil_div(5)) }

spec fn is_enough(stand: Census, voices: Int) -> Bool {
  voices >= 25 and 5 * voices >= 4 * stand.camps.sum()
}

// The note that carries the stand that this is a census of.
pub fn Census.carrier(self) -> Note? {
  claim if result is some(note) { is_enough(self, @singing(note)) }
  claim if result is none {
    every size in @camps { not is_enough(self, size) }
  }

  note = @largest_camp()
  if @singing(note) >= @voices_to_carry() { note } else { none }
}

// The most of these stands that any one note carries.
pub fn most_carried(stands: [Census]) -> Int {
  carriers = stands.filter_map(stand => stand.carrier())
  carriers.map(note => carriers.count(other => other == note)).max() else 0
}

// The note that carries all eight stands at once.
pub fn unison(crowd: Crowd) -> Note? {
  claim if result is some(note) {
    every stand in Stand.all {
      is_enough(of_stand(crowd, stand), of_stand(crowd, stand).singing(note))
    }
  }

  note = try of_stand(crowd, :north).carrier()
  if Stand.all.all(stand => of_stand(crowd, stand).carrier() == note) { note } else { none }
}

// A finer count than the camps, in bands that are centered on C and on each step above it.
pub fn spectrum(fans: [Fan]) -> List<Int> {
  claim result.sum() == fans.count(fan => fan.voice.sung is not none)

  var bands = List.filled(octave / cents_per_band, 0)
  for fan in fans {
    sung = fan.voice.sung else continue
    bands[(sung + cents_per_band / 2) % octave / cents_per_band] += 1
  }

  bands
}
