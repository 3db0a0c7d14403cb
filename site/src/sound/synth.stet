// Voices, thuds and splashes, made from oscillators and noise. Times are in seconds.
import browser
import random

pub type Synth { context: AudioContext, room: GainNode, noise: AudioBuffer, bus: GainNode }

// A vowel is told by the two pitches, in hertz, at which the mouth rings.
pub table Vowel | low: F64 | high: F64 {
  oh            | 450.0    | 800.0
  ee            | 310.0    | 2300.0
  ah            | 750.0    | 1150.0
  oo            | 330.0    | 700.0
}

pub fn Synth.new() -> Synth {
  context = AudioContext()
  limiter = DynamicsCompressorNode(context, threshold: -12, ratio: 8)
  limiter.connect(context.destination)

  // Noise that dies away makes the echo of a stone kitchen.
  room = GainNode(context, gain: 0.8)
  echo = ConvolverNode(context, buffer: make_noise(context, decay: 6.0))
  echo_level = GainNode(context, gain: 0.4)
  room.connect(limiter)
  room.connect(echo)
  echo.connect(echo_level)
  echo_level.connect(limiter)
  bus = GainNode(context)
  bus.connect(room)
  Synth { context, room, noise: make_noise(context), bus }
}

fn make_noise(context: AudioContext, decay: F64 = 0.0) -> AudioBuffer {
  var rng = random.new(1), samples = List<F32>()
  length = (1.5 * context.sample_rate).to_int_clamped(1, 1_000_000)
  for index in 0..length {
    samples.push(F32((2.0 * rng.float() - 1.0) * (-decay * F64(index) / F64(length)).exp()))
  }

  buffer = context.create_buffer(1, length, context.sample_rate)
  buffer.copy_to_channel(samples, 0)
  buffer
}

// When to start a sound so that it's heard after this delay, even through slow headphones.
pub fn Synth.time_after(self, delay: F64) -> F64 {
  latency = if @context.supports("outputLatency") { @context.output_latency } else { 0.0 }
  @context.current_time + max(delay - latency, 0.0)
}

pub fn Synth.is_asleep(self) -> Bool { @context.state != :running }

// If the browser won't allow sound yet, the next key press tries again.
pub fn Synth.wake(self) {
  await @context.resume() catch _ {}
}

// Drops every sound that's playing or waiting to play.
pub fn Synth.hush(edit self) {
  @bus.gain.set_target_at_time(0, @context.current_time, 0.03)
  @bus = GainNode(@context)
  @bus.connect(@room)
}

// For a sound that's to be heard out, even if there's a hush meanwhile.
pub fn Synth.unhushed(self) -> Synth { Synth { ..self, bus: @room } }

// The rise and fall of a sound. It's at its `level` from `attack` until `hold`, and gone by
// `length`.
pub data Swell { level: F64, length: F64, attack: F64 = 0.004, hold: F64 = 0.0, pan: F64 = 0.0 }

fn Synth.shape(self, source: AudioNode, start: F64, swell: Swell) {
  volume = GainNode(@context, gain: 0)
  volume.gain.set_value_at_time(0, start)
  volume.gain.linear_ramp_to_value_at_time(swell.level, start + swell.attack)
  volume.gain.set_value_at_time(swell.level, start + max(swell.attack, swell.hold))
  volume.gain.exponential_ramp_to_value_at_time(0.001, start + swell.length)
  panner = StereoPannerNode(@context, pan: swell.pan)
  source.connect(volume)
  volume.connect(panner)
  panner.connect(@bus)
}

// A pure tone that slides from one frequency to another.
pub fn Synth.tone(self, start: F64, from: F64, to: F64, swell: Swell) {
  tone = OscillatorNode(@context, frequency: from)
  tone.frequency.set_value_at_time(from, start)
  tone.frequency.exponential_ramp_to_value_at_time(to, start + swell.length)
  @shape(tone, start, swell)
  tone.start(start)
  tone.stop(start + swell.length)
}

// Noise round a frequency that slides in the same way.
pub fn Synth.rush(self, start: F64, from: F64, to: F64, swell: Swell) {
  noise = AudioBufferSourceNode(@context, buffer: @noise, loop_value: true)
  filter = BiquadFilterNode(@context, type: :bandpass, frequency: from, q: 1.1)
  filter.frequency.set_value_at_time(from, start)
  filter.frequency.exponential_ramp_to_value_at_time(to, start + swell.length)
  noise.connect(filter)
  @shape(filter, start, swell)
  noise.start(start)
  noise.stop(start + swell.length)
}

// A sung note, which scoops up to its pitch and then wavers.
pub fn Synth.voice(self, start: F64, frequency: F64, vowel: Vowel, swell: Swell) {
  strengths = List.filled_by(16, harmonic => strength(vowel, frequency, F64(harmonic)))
  wave = @context.create_periodic_wave(List.filled(16, 0.0), strengths)
  throat = OscillatorNode(@context, frequency: frequency, periodic_wave: wave)
  throat.detune.set_value_at_time(-45, start)
  throat.detune.linear_ramp_to_value_at_time(0, start + 0.07)
  waver = OscillatorNode(@context, frequency: 5.2 + swell.pan)
  depth = GainNode(@context, gain: 0)
  depth.gain.set_target_at_time(20, start + 0.12, 0.2)
  waver.connect(depth)
  depth.connect(throat.detune)
  @shape(throat, start, swell)
  for oscillator in [throat, waver] {
    oscillator.start(start)
    oscillator.stop(start + swell.length)
  }
}

fn strength(vowel: Vowel, frequency: F64, harmonic: F64) -> F64 {
  if harmonic == 0.0 { return 0.0 }
  ringing = [vowel.low, vowel.high].sum(
    peak => 1.0 / (1.0 + ((harmonic * frequency - peak) / 130.0).powi(2))
  )
  (0.12 + ringing) / harmonic.pow(1.4)
}
