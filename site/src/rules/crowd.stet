import random { Rng }
import ./difficulty { Difficulty }
import ./fan {
  Fan, Sound, full_fervor, has_chanted, has_glided, has_kept_octave, is_close, is_toward,
}
import ./pitch { Pitch, has_room, in_tune, interval, note_of }
import ./rival { Rival, megaphone_strength }
import ./seating { Seat, attendance, is_neighbor, is_within }
import ./vocal_range { VocalRange }
import ./voice { Voice, has_paid }

// The leader is heard this far across the plan, and pulls as hard as this many fans.
pub const leader_earshot = 125.0
const leader_strength = 30

// The middle of a typical range, for a bass, a tenor, an alto and a soprano.
const voice_types = [5000, 5500, 6200, 6700]

// The leader's voice, while it's singing. One that's amplified reaches every seat.
pub data Call { seat: Seat, pitch: Pitch, is_amplified: Bool = false } where has_room(pitch)

// Whether each seat's fan is chanting in a tick, and the pitch of its beat. A rest has none.
pub data Chorus { chanters: List<Bool>, part: Pitch? } where chanters.size == attendance

// Both lists are in the order of the seats.
pub type Crowd {
  pub readonly fans: List<Fan>,
  pub readonly rivals: Map<Seat, Rival>,
  pub readonly neighbors: Frozen<List<List<Seat>>>,
}
  claim @fans.size == 600
  claim @neighbors.size == 600
  claim every seat: Seat {
    every other: Seat { @neighbors[seat].has(other) == is_neighbor(other, seat) }
  }

pub fn Crowd.new(seed: Int, difficulty: Difficulty) -> Crowd {
  var rng = random.new(seed), fans = List<Fan>()
  for _ in 0..attendance {
    fans.push(Fan { voice: random_voice(edit rng), ear: difficulty.ear })
  }

  rivals = choose_rivals(edit rng, fans, difficulty.rivals)
  neighbors = Frozen.of(List.filled_by(attendance, seat => seating.neighbors(seat)))
  Crowd { fans, rivals, neighbors }
}

// Rivals sit at even steps round the bowl, and each likes the note in the middle of their range.
fn choose_rivals(edit rng: Rng, fans: [Fan], count: Size) -> Map<Seat, Rival> {
  first_seat = rng.below(attendance)
  var rivals = Map<Seat, Rival>()
  for number in 0..count {
    seat = (first_seat + number * attendance / count) % attendance
    range = fans[seat].voice.range
    rivals[seat] = Rival { own_pitch: in_tune((range.low + range.high) / 2) }
  }

  rivals
}

fn random_voice(edit rng: Rng) -> Voice {
  middle = voice_types[rng.below(voice_types.size)] + rng.between(-300, 300)
  spread = rng.between(425, 850)
  range = VocalRange { low: middle - spread, high: middle + spread }
  lungful = rng.between(60, 150)

  // Fans arrive partway through a breath, or they'd all run out at about the same time.
  Voice(range, lungful, rng.between(range.low, range.high), spent: rng.below(lungful))
}

spec fn hears_close_leader(listener: Fan, seat: Seat, leader: Call) -> Bool {
  (leader.is_amplified or is_within(125.0, leader.seat, seat)) and is_close(listener, leader.pitch)
}

// Whether a neighbor, or a leader who can be heard from this seat, is singing a close pitch.
pub spec fn hears_close_pitch(crowd: Crowd, seat: Seat, call: Call?) -> Bool {
  listener = crowd.fans[seat]
  is_neighbor_close = any other: Seat {
    is_neighbor(other, seat)
      and crowd.fans[other].voice.sung is some(sung)
      and is_close(listener, sung)
  }

  is_neighbor_close or (call is some(leader) and hears_close_leader(listener, seat, leader))
}

// What one tick may do to a fan who isn't chanting. A defiant rival is the only one who leaves a
// note unprompted, and then only for their own note, by the shorter way round.
pub spec fn has_followed(before: Crowd, after: Crowd, seat: Seat, call: Call?) -> Bool {
  (was, now) = (before.fans[seat], after.fans[seat])
  step = interval(was.voice.wanted, now.voice.wanted)
  is_going_home = after.rivals.get(seat) is some(rival)
    and rival.loyal_ticks == 0
    and is_toward(step, interval(was.voice.wanted, rival.own_pitch))
  has_glided(was, now)
    and has_right_octave(was, now, seat, call)
    and (note_of(now.voice.wanted) == note_of(was.voice.wanted)
      or hears_close_pitch(before, seat, call)
      or is_going_home)
}

// A fan who hears the leader, and is close, tries for the leader's octave. Other singers keep
// theirs.
spec fn has_right_octave(before: Fan, after: Fan, seat: Seat, call: Call?) -> Bool {
  if call is some(leader) and hears_close_leader(before, seat, leader) {
    (after.voice.wanted - leader.pitch).abs() <= 600
  } else {
    has_kept_octave(before, after)
  }
}

// A chanter keeps to the beat, and everyone else follows what they hear.
pub spec fn has_taken_part(
  before: Crowd,
  after: Crowd,
  seat: Seat,
  call: Call?,
  chorus: Chorus?,
) -> Bool {
  if chorus is some(beat) and beat.chanters[seat] {
    has_chanted(before.fans[seat], after.fans[seat], beat.part)
  } else {
    has_followed(before, after, seat, call)
  }
}

// Every fan hears what was sung in the tick before, so the order of the seats favors nobody.
pub fn Crowd.tick(edit self, call: Call?, chorus: Chorus? = none) {
  claim every seat in 0..600 { has_paid((old @fans)[seat].voice, @fans[seat].voice) }
  claim every seat: Seat { has_taken_part(old self, self, seat, call, chorus) }
  claim every seat: Seat {
    @rivals.get(seat)?.own_pitch == (old @rivals).get(seat)?.own_pitch
  }

  sounds = List.filled_by(attendance, seat => @sound_from(seat))
  for seat in 0..attendance {
    invariant @fans.size == 600 and identical(@neighbors, old @neighbors)

    // The seats before this one have had their tick, and the rest are untouched.
    invariant every done in 0..seat { has_paid((old @fans)[done].voice, @fans[done].voice) }
    invariant every done in 0..seat { has_taken_part(old self, self, done, call, chorus) }
    invariant every later in seat..600 { identical(@fans[later], (old @fans)[later]) }

    var heard = @neighbors[seat].filter_map(neighbor => sounds[neighbor])
    leader = call?.heard_at(seat)
    if leader is some(sound) { heard.push(sound) }
    prove every sound in heard {
      if is_close(@fans[seat], sound.pitch) { hears_close_pitch(old self, seat, call) }
    }

    if edit @rivals.get(seat) is some(rival) {
      rival.tick(leader is some(sound) and @fans[seat].is_close_to(sound))
      if not rival.is_loyal() { heard.push(rival.urge(@fans[seat].voice.wanted)) }
    }

    prove every sound in heard {
      if sound.is_leader { leader == sound }
    }

    if chorus is some(beat) and beat.chanters[seat] {
      @fans[seat].chant(beat.part, heard)
    } else {
      @fans[seat].join_in(heard)
    }
  }
}

fn Crowd.sound_from(self, seat: Seat) -> Sound? {
  claim result?.pitch == @fans[seat].voice.sung
  claim result?.is_leader != true

  sound = try @fans[seat].sound()
  is_defiant = @rivals.get(seat) is some(found) and not found.is_loyal()
  if is_defiant { Sound { ..sound, strength: megaphone_strength } } else { sound }
}

fn Call.heard_at(self, listener: Seat) -> Sound? {
  claim (result is not none) == (@is_amplified or is_within(125.0, @seat, listener))
  claim if result is some(sound) { sound.pitch == @pitch }

  distance = seating.places[@seat].point.distance_to(seating.places[listener].point)
  is_heard = @is_amplified or distance <= leader_earshot
  if not is_heard { return none }
  Sound { pitch: @pitch, fervor: full_fervor, strength: leader_strength, is_leader: true }
}
