// Synthesizes the horns with Web Audio. It's behind a port so that tests can listen in.
import browser
import random
import ./driver
import ./horn { Blast, Wave }

pub port Speaker {
  // A browser allows sound only after a click or a key press, so call this from their handlers.
  wake(volume: F64)
  start(car: Int, blast: Blast)
  stop(car: Int)
}

data Mixer { context: AudioContext, input: GainNode, volume: GainNode }
data Voice { sources: List<OscillatorNode>, envelope: GainNode, started: F64 }

var mixer: Mixer? = none
var voices = Map<Int, Voice>()

pub data WebAudio {}

pub WebAudio is Speaker {
  fn wake(self, volume: F64) { wake_mixer(volume) }
  fn start(self, car: Int, blast: Blast) { start_voice(car, blast) }
  fn stop(self, car: Int) { stop_voice(car) }
}

fn wake_mixer(volume: F64) {
  if @mixer is none and window.supports("AudioContext") { @mixer = new_mixer(AudioContext()) }
  if @mixer is some(mixer) {
    mixer.volume.gain.value = volume
    if mixer.context.state != :running { resume(mixer.context) }
  }
}

action resume(context: AudioContext) {
  overlap if running

  // If the browser refuses, the next press asks again.
  await context.resume() catch _ {}
}

// The horns are heard directly and as an echo off the buildings. A limiter keeps chords from
// clipping. It lets the peaks of the biggest overshoot a little, so it's followed by some headroom.
fn new_mixer(context: AudioContext) -> Mixer {
  (input, volume) = (GainNode(context, gain: 0.2), GainNode(context))
  limiter = new_limiter(context)
  headroom = GainNode(context, gain: 0.8)
  input.connect(limiter).connect(headroom).connect(volume).connect(context.destination)
  echo = ConvolverNode(context, buffer: street_echo(context))
  input.connect(echo).connect(GainNode(context, gain: 0.3)).connect(limiter)
  Mixer { context, input, volume }
}

// A new limiter starts out shut, and takes its release time to open. So that time is short at
// first, or the first honk would fade in. Any shorter, and a big first chord would clip.
fn new_limiter(context: AudioContext) -> DynamicsCompressorNode {
  limiter = DynamicsCompressorNode(context, threshold: -12, knee: 6, ratio: 20, attack: 0.002)
  limiter.release.set_value_at_time(0.008, context.current_time)
  limiter.release.set_value_at_time(0.25, context.current_time + 0.04)
  limiter
}

// A second of muffled noise that dies away, and is different in each ear.
fn street_echo(context: AudioContext) -> AudioBuffer {
  rate = context.sample_rate
  buffer = AudioBuffer(length: rate, number_of_channels: 2, sample_rate: rate)
  var dice = random.new(1)
  for channel in 0..2 {
    var samples = List<F32>(), noise = 0.0
    for at in 0..buffer.length {
      noise += 0.3 * (dice.float() - 0.5 - noise)
      samples.push(F32(noise * (-6.0 * F64(at) / rate).exp()))
    }

    buffer.copy_to_channel(Float32Array(samples), channel)
  }

  buffer
}

fn start_voice(car: Int, blast: Blast) {
  Mixer { context, input, .. } = @mixer else return
  (now, tone) = (context.current_time, blast.tone)
  first = new_reed(context, blast, -blast.beating / 3.0)
  second = new_reed(context, blast, blast.beating * 2.0 / 3.0)
  throat = WaveShaperNode(context, curve: overdrive, oversample: :is_2x)
  first.connect(GainNode(context, gain: 0.65)).connect(throat)
  second.connect(GainNode(context, gain: 0.3)).connect(throat)

  shake = OscillatorNode(context, frequency: 34)
  rattle = GainNode(context)
  shake.connect(GainNode(context, gain: tone.rattle)).connect(rattle.gain)

  envelope = GainNode(context, gain: 0)
  envelope.gain.set_target_at_time(blast.loudness, now, 0.006)
  throat
    .connect(BiquadFilterNode(context, type: :peaking, frequency: tone.bell, q: 1.6, gain: 11))
    .connect(BiquadFilterNode(context, type: :lowpass, frequency: 1200.0 + tone.bell * 1.5))
    .connect(rattle)
    .connect(envelope)
    .connect(StereoPannerNode(context, pan: blast.pan))
    .connect(input)

  sources: List<OscillatorNode> = [first, second, shake]
  for source in sources {
    source.start(now)

    // Even if the page hangs, a horn doesn't stick.
    source.stop(now + F64(driver.longest_honk) / 1000.0 + 0.5)
  }

  @voices[car] = Voice { sources, envelope, started: now }
}

const overdrive: List<F64> = List.filled_by(129, at => (F64(at - 64) / 26.0).tanh())

fn new_reed(context: AudioContext, blast: Blast, cents: F64) -> OscillatorNode {
  tone = blast.tone
  reed = OscillatorNode(
    context,
    type: shape_of(tone.wave),
    frequency: blast.hertz,
    detune: cents - tone.scoop,
  )
  reed.detune.set_target_at_time(cents, context.current_time, tone.scoop_seconds / 3.0)
  reed
}

table shape_of(wave: Wave) -> OscillatorType {
  :brassy => :sawtooth
  :hollow => :square
  :soft   => :triangle
}

fn stop_voice(car: Int) {
  voice = @voices.swap_remove(car) else return
  context = voice.envelope.context

  // The game counts a honk's first frame in full, however late in it the key was pressed, so the
  // shortest honk is timed here too. Locked sound is owed nothing, or it would all come out later.
  owed = if context.state == :running { F64(driver.shortest_honk) / 1000.0 } else { 0.0 }
  end = max(context.current_time, voice.started + owed)
  voice.envelope.gain.set_target_at_time(0, end, 0.015)
  for source in voice.sources { source.stop(end + 0.15) }
}
