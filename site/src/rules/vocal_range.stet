import ./pitch { Pitch, octave }

// The pitches that someone can sing. A range that's narrower than an octave misses some notes.
pub data VocalRange { low: Pitch, high: Pitch } where low <= high

pub fn VocalRange.has(self, sung: Int) -> Bool { @low <= sung <= @high }

// What to sing for a wanted pitch: the pitch itself, its nearest reachable octave, or nothing.
pub fn VocalRange.reach(self, wanted: Pitch) -> Pitch? {
  claim if result is some(sung) { @low <= sung <= @high and (sung - wanted) % 1200 == 0 }

  // If any octave is in range then one is sung, and no other is nearer.
  claim every other in @low..=@high {
    if (other - wanted) % 1200 == 0 {
      result is some(sung) and (sung - wanted).abs() <= (other - wanted).abs()
    }
  }

  nearest = if wanted < @low {
    @low + (wanted - @low).floor_mod(octave)
  } else if wanted > @high {
    @high - (@high - wanted).floor_mod(octave)
  } else {
    wanted
  }

  if @has(nearest) { nearest } else { none }
}
