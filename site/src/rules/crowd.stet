import random { Rng }
import ./fan { Ear, Fan, Sound, full_fervor }
import ./pitch { Pitch }
import ./seating { Seat, attendance }
import ./vocal_range { VocalRange }
import ./voice { Voice }

// The leader is heard this far across the plan, and pulls as hard as this many fans.
pub const leader_earshot = 125.0
const leader_strength = 30

// The middle of a typical range, for a bass, a tenor, an alto and a soprano.
const voice_types = [5000, 5500, 6200, 6700]

// The leader's voice, while it's singing.
pub data Call { seat: Seat, pitch: Pitch }

// Both lists are in the order of the seats.
pub type Crowd { pub readonly fans: List<Fan>, neighbors: Frozen<List<List<Seat>>> }
  claim @fans.size == 600

pub fn Crowd.new(seed: Int, ear: Ear) -> Crowd {
  var rng = random.new(seed), fans = List<Fan>()
  for _ in 0..attendance { fans.push(Fan { voice: random_voice(edit rng), ear }) }

  Crowd { fans, neighbors: Frozen.of(List.filled_by(attendance, seat => seating.neighbors(seat))) }
}

fn random_voice(edit rng: Rng) -> Voice {
  middle = voice_types[rng.below(voice_types.size)] + rng.between(-300, 300)
  spread = rng.between(425, 850)
  range = VocalRange { low: middle - spread, high: middle + spread }
  lungful = rng.between(60, 150)
  Voice(range, lungful, rng.between(range.low, range.high))
}

// Every fan hears what was sung in the tick before, so the order of the seats favors nobody.
pub fn Crowd.tick(edit self, call: Call?) {
  sounds = @fans.map(fan => fan.sound())
  for seat in 0..attendance {
    var heard = @neighbors[seat].filter_map(neighbor => sounds[neighbor])
    if call is some(leader) and leader.carries_to(seat) {
      heard.push(Sound { pitch: leader.pitch, fervor: full_fervor, strength: leader_strength })
    }

    @fans[seat].join_in(heard)
  }
}

pub fn Call.carries_to(self, listener: Seat) -> Bool {
  seating.places[@seat].point.distance_to(seating.places[listener].point) <= leader_earshot
}
