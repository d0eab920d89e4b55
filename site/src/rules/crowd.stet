import random { Rng }
import ./fan { Fan, Sound, full_fervor }
import ./fixture { Fixture }
import ./pitch { Pitch }
import ./rival { Rival, megaphone_strength }
import ./seating { Seat, attendance }
import ./vocal_range { VocalRange }
import ./voice { Voice, has_paid }

// The leader is heard this far across the plan, and pulls as hard as this many fans.
pub const leader_earshot = 125.0
const leader_strength = 30

// The middle of a typical range, for a bass, a tenor, an alto and a soprano.
const voice_types = [5000, 5500, 6200, 6700]

// The leader's voice, while it's singing. One that's amplified reaches every seat.
pub data Call { seat: Seat, pitch: Pitch, is_amplified: Bool = false }

// Both lists are in the order of the seats.
pub type Crowd {
  pub readonly fans: List<Fan>,
  pub readonly rivals: Map<Seat, Rival>,
  neighbors: Frozen<List<List<Seat>>>,
}
  claim @fans.size == 600

pub fn Crowd.new(seed: Int, fixture: Fixture) -> Crowd {
  var rng = random.new(seed), fans = List<Fan>()
  for _ in 0..attendance {
    fans.push(Fan { voice: random_voice(edit rng), ear: fixture.ear })
  }

  rivals = choose_rivals(edit rng, fans, fixture.rivals)
  neighbors = Frozen.of(List.filled_by(attendance, seat => seating.neighbors(seat)))
  Crowd { fans, rivals, neighbors }
}

// Rivals sit at even steps round the bowl, and each likes the note in the middle of their range.
fn choose_rivals(edit rng: Rng, fans: [Fan], count: Size) -> Map<Seat, Rival> {
  first_seat = rng.below(attendance)
  var rivals = Map<Seat, Rival>()
  for number in 0..count {
    seat = (first_seat + number * attendance / count) % attendance
    range = fans[seat].voice.range
    rivals[seat] = Rival { own_pitch: pitch.in_tune((range.low + range.high) / 2) }
  }

  rivals
}

fn random_voice(edit rng: Rng) -> Voice {
  middle = voice_types[rng.below(voice_types.size)] + rng.between(-300, 300)
  spread = rng.between(425, 850)
  range = VocalRange { low: middle - spread, high: middle + spread }
  lungful = rng.between(60, 150)

  // Fans arrive partway through a breath, or they'd all run out at about the same time.
  Voice(range, lungful, rng.between(range.low, range.high), spent: rng.below(lungful))
}

// Every fan hears what was sung in the tick before, so the order of the seats favors nobody.
pub fn Crowd.tick(edit self, call: Call?) {
  claim every seat in 0..600 { has_paid((old @fans)[seat].voice, @fans[seat].voice) }

  sounds = List.filled_by(attendance, seat => @sound_from(seat))
  for seat in 0..attendance {
    var heard = @neighbors[seat].filter_map(neighbor => sounds[neighbor])
    leader = call?.heard_at(seat)
    if leader is some(sound) { heard.push(sound) }
    if edit @rivals.get(seat) is some(rival) {
      rival.tick(leader is some(sound) and @fans[seat].is_close_to(sound))
      if not rival.is_loyal() { heard.push(rival.urge(@fans[seat].voice.wanted)) }
    }

    @fans[seat].join_in(heard)
  }
}

fn Crowd.sound_from(self, seat: Seat) -> Sound? {
  sound = try @fans[seat].sound()
  is_defiant = @rivals.get(seat) is some(found) and not found.is_loyal()
  if is_defiant { Sound { ..sound, strength: megaphone_strength } } else { sound }
}

fn Call.heard_at(self, listener: Seat) -> Sound? {
  distance = seating.places[@seat].point.distance_to(seating.places[listener].point)
  if distance > leader_earshot and not @is_amplified { return none }
  Sound { pitch: @pitch, fervor: full_fervor, strength: leader_strength }
}
