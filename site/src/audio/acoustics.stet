// Turns the choir's raw buzz into an open "oh", sung in a concrete bowl.
import browser
import random

// Each of the vowel's resonances has a frequency, and a boost in decibels.
const formants = [(520.0, 7.0), (900.0, 6.0), (1700.0, -9.0), (2600.0, 4.0)]

const echo_seconds = 2.2

// Returns the node that feeds the speakers.
pub fn connect(choir: AudioNode, context: AudioContext) -> AudioNode {
  var mouth: AudioNode = BiquadFilterNode(context, type: :lowpass, frequency: 3200.0)
  choir.connect(mouth)
  for (frequency, gain) in formants {
    formant = BiquadFilterNode(context, type: :peaking, frequency: frequency, gain: gain, q: 1.8)
    mouth.connect(formant)
    mouth = formant
  }

  limiter = DynamicsCompressorNode(context, threshold: -10.0, knee: 8.0, ratio: 12.0)
  (direct, reflected) = (GainNode(context, gain: 0.42), GainNode(context, gain: 0.7))
  echo = ConvolverNode(context, buffer: echo_of_a_clap(context))
  mouth.connect(direct)
  mouth.connect(echo)
  echo.connect(reflected)
  direct.connect(limiter)
  reflected.connect(limiter)
  limiter.connect(context.destination)
  limiter
}

// Noise that dies away, and is different in each ear.
fn echo_of_a_clap(context: AudioContext) -> AudioBuffer {
  length = (echo_seconds * context.sample_rate).to_int_clamped(1, 1_000_000)
  buffer = context.create_buffer(2, length, context.sample_rate)
  var rng = random.new(0)
  for channel in 0..2 {
    var samples = List<F32>()
    for index, byte in rng.bytes(length) {
      samples.push(F32((F64(byte) / 127.5 - 1.0) * (1.0 - F64(index) / F64(length)).powi(3)))
    }

    buffer.copy_to_channel(Float32Array(samples), channel)
  }

  buffer
}
