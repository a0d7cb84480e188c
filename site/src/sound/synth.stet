// Builds every sound from oscillators and noise. Nothing is recorded.
import browser
import random
import ./voices { Voice }

// Where sounds are played. All that's connected to `input` is heard across a snowy valley.
pub type Synth { context: BaseAudioContext, input: GainNode }

pub fn Synth.new(context: BaseAudioContext) -> Synth {
  input = GainNode(context)
  valley = ConvolverNode(context, buffer: echoes(context))
  distance = GainNode(context, gain: 0.5)

  // Ten dogs at once would clip without these.
  limiter = DynamicsCompressorNode(context, threshold: -14, ratio: 8)
  headroom = GainNode(context, gain: 0.8)
  input.connect(limiter)
  input.connect(valley)
  valley.connect(distance)
  distance.connect(limiter)
  limiter.connect(headroom)
  headroom.connect(context.destination)
  Synth { context, input }
}

// Two seconds of noise that dies away, which is how a clap would sound from the far hillsides.
fn echoes(context: BaseAudioContext) -> AudioBuffer {
  length = (context.sample_rate * 2.0).to_int_clamped(1, 400_000)
  buffer = context.create_buffer(2, length, context.sample_rate)
  var rng = random.new(1)
  for channel in 0..2 {
    var samples = List<F32>()
    for at in 0..length {
      samples.push(F32((rng.float() * 2.0 - 1.0) * (-6.0 * F64(at) / F64(length)).exp()))
    }

    buffer.copy_to_channel(Float32Array(samples), channel)
  }

  buffer
}

// A howl goes on until it's released.
pub type Howl { throat: OscillatorNode, tremor: OscillatorNode, fade: GainNode }

// `pan` is from -1, on the left, to 1.
pub fn Synth.howl(self, voice: Voice, pan: F64) -> Howl {
  throat = @throat(voice)
  tremor = @tremor(voice, throat)
  (mouth, breath, fade) = (@mouth(voice), @breath(), GainNode(@context))
  place = StereoPannerNode(@context, pan: pan)
  throat.connect(mouth)
  mouth.connect(breath)
  breath.connect(fade)
  fade.connect(place)
  place.connect(@input)
  throat.start()
  tremor.start()
  Howl { throat, tremor, fade }
}

// After `delay` seconds, the note sags and dies away over `length` more.
pub fn Synth.release(self, howl: Howl, delay: F64, length: F64) {
  at = @context.current_time + delay
  howl.throat.detune.set_target_at_time(-600, at, length)
  howl.fade.gain.set_target_at_time(0, at, length / 4.0)
  howl.throat.stop(at + length * 2.0)
  howl.tremor.stop(at + length * 2.0)
}

// The note slides up, overshoots a little, and settles.
fn Synth.throat(self, voice: Voice) -> OscillatorNode {
  overtones = List.filled_by(9, n => if n == 0 { 0.0 } else { voice.rasp.pow(F64(n - 1)) })
  wave = @context.create_periodic_wave(List.filled(9, 0.0), overtones)
  throat = OscillatorNode(@context, periodic_wave: wave)
  now = @context.current_time
  throat.frequency.set_value_at_time(voice.pitch * voice.scoop, now)
  throat.frequency.set_target_at_time(voice.pitch * 1.04, now, voice.rise / 3.0)
  throat.frequency.set_target_at_time(voice.pitch, now + voice.rise * 1.3, 0.2)
  throat
}

// The waver only creeps in once the note is held.
fn Synth.tremor(self, voice: Voice, throat: OscillatorNode) -> OscillatorNode {
  tremor = OscillatorNode(@context, frequency: voice.tremor)
  depth = GainNode(@context, gain: 0)
  depth.gain.set_target_at_time(voice.cents, @context.current_time + voice.rise, 0.3)
  tremor.connect(depth)
  depth.connect(throat.detune)
  tremor
}

// The mouth opens wide and then narrows, which makes the "a-woo".
fn Synth.mouth(self, voice: Voice) -> BiquadFilterNode {
  mouth = BiquadFilterNode(@context, type: :lowpass, q: 5, frequency: voice.pitch)
  now = @context.current_time
  mouth.frequency.set_target_at_time(900.0 + voice.pitch * 2.5, now, 0.08)
  mouth.frequency.set_target_at_time(300.0 + voice.pitch * 1.7, now + voice.rise + 0.1, 0.35)
  mouth
}

// A dog comes in loud and then holds back, so that the next entry stands out over the chord.
fn Synth.breath(self) -> GainNode {
  breath = GainNode(@context, gain: 0)
  now = @context.current_time
  breath.gain.set_target_at_time(0.17, now, 0.06)
  breath.gain.set_target_at_time(0.055, now + 0.55, 0.3)
  breath
}

pub type Siren { volume: GainNode }

// One rise and fall of a hand-cranked siren, whose two rotors are a minor third apart.
pub fn Synth.siren(self) -> Siren {
  now = @context.current_time
  volume = GainNode(@context, gain: 0)
  volume.gain.set_target_at_time(0.055, now, 0.12)
  volume.gain.set_target_at_time(0, now + 0.7, 0.16)
  volume.connect(@input)
  for top in [880.0, 1046.5] {
    rotor = OscillatorNode(@context, type: :triangle, frequency: top / 4.0)
    rotor.frequency.set_target_at_time(top, now, 0.22)
    rotor.frequency.set_target_at_time(top / 2.0, now + 0.7, 0.5)
    rotor.connect(volume)
    rotor.start()
    rotor.stop(now + 2.0)
  }

  Siren { volume }
}

pub fn Synth.cut_off(self, siren: Siren) {
  siren.volume.gain.set_target_at_time(0, @context.current_time, 0.05)
}

// A soft drum, by which to count the beats.
pub fn Synth.drum(self) {
  now = @context.current_time
  skin = OscillatorNode(@context, frequency: 170)
  skin.frequency.set_target_at_time(60, now, 0.05)
  volume = GainNode(@context, gain: 0.22)
  volume.gain.set_target_at_time(0, now, 0.06)
  skin.connect(volume)
  volume.connect(@input)
  skin.start()
  skin.stop(now + 0.6)
}
