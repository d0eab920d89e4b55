// Makes the stadium's sound sample by sample, with an oscillator for every singer. Nothing here
// fakes a roar or a unison: those are just what the pitches add up to.
import math { tau }
import ../rules/pitch { Pitch, hertz }

// Each singer's pitch and volume change smoothly, over about this many seconds.
const easing_seconds = 0.035
const inaudible = 0.00002

// A change of pitch by more than this ratio is a leap, and isn't slid through.
const widest_slide = 1.2

const vibrato_depth = 0.005

// What one singer should be doing. `pan` goes from 0 at the left to 1 at the right.
pub data Cue { pitch: Pitch?, volume: F64, pan: F64 }

type Throat {
  cue: Cue = Cue { pitch: none, volume: 0.0, pan: 0.5 },
  frequency: F64 = 220.0,
  volume: F64 = 0.0,
  phase: F64,
  vibrato_rate: F64,
  vibrato_phase: F64,
}

pub type Choir { sample_rate: F64, throats: List<Throat> }

pub fn Choir.new(sample_rate: F64, size: Size) -> Choir {
  Choir { sample_rate, throats: List.filled_by(size, index => Throat(F64(index))) }
}

// Irrational steps keep any two singers out of time with each other.
fn Throat.new(index: F64) -> Throat {
  Throat {
    phase: (index * index * 2.0.sqrt()).floor_mod(1.0),
    vibrato_rate: 4.5 + 2.0 * (index * 3.0.sqrt()).floor_mod(1.0),
    vibrato_phase: (index * 5.0.sqrt()).floor_mod(1.0),
  }
}

pub fn Choir.follow(edit self, cues: [Cue]) {
  require cues.size == @throats.size

  for index, cue in cues { @throats[index].cue = cue }
}

// Fills a block of samples, in which the left and right channels alternate.
pub fn Choir.fill(edit self, edit block: [F32]) {
  var mix = List.filled(block.size, 0.0)
  seconds = F64(block.size / 2) / @sample_rate
  for edit throat in @throats {
    throat.ease(seconds)
    if throat.volume > inaudible { throat.add_to(edit mix, @sample_rate) }
  }

  // This rounds off any peak that would have clipped.
  for index, sample in mix { block[index] = F32(sample.tanh()) }
}

fn Throat.ease(edit self, seconds: F64) {
  share = min(1.0, seconds / easing_seconds)
  @vibrato_phase = (@vibrato_phase + @vibrato_rate * seconds).floor_mod(1.0)
  sung = @cue.pitch else {
    @volume = if @volume > inaudible { @volume * (1.0 - share) } else { 0.0 }
    return
  }

  target = hertz(sung)
  is_leap = max(target / @frequency, @frequency / target) > widest_slide
  @frequency += (target - @frequency) * (if is_leap or @volume == 0.0 { 1.0 } else { share })
  @volume += (@cue.volume - @volume) * share
}

fn Throat.add_to(edit self, edit mix: [F64], sample_rate: F64) {
  step = @frequency * (1.0 + vibrato_depth * (@vibrato_phase * tau).sin()) / sample_rate
  (left, right) = (@volume * (1.0 - @cue.pan).sqrt(), @volume * @cue.pan.sqrt())
  var phase = @phase
  for frame in 0..mix.size / 2 {
    phase += step
    if phase >= 1.0 { phase -= 1.0 }
    sample = sawtooth(phase, step)
    mix[2 * frame] += left * sample
    mix[2 * frame + 1] += right * sample
  }

  @phase = phase
}

// The buzz of the vocal folds. Its edge is rounded over two samples (PolyBLEP), since a sharp one
// would add tones that nobody is singing.
fn sawtooth(phase: F64, step: F64) -> F64 {
  ramp = 2.0 * phase - 1.0
  if phase < step {
    nearness = 1.0 - phase / step
    ramp + nearness * nearness
  } else if phase > 1.0 - step {
    nearness = 1.0 - (1.0 - phase) / step
    ramp - nearness * nearness
  } else {
    ramp
  }
}
