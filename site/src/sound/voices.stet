// Each voice plays into `output`, and stops by itself.
import browser
import ../rules/harmony { hertz }
import ../rules/strings { Length }

pub fn pluck(output: AudioNode, buffer: AudioBuffer, strength: F64) {
  source = AudioBufferSourceNode(output.context, buffer: buffer)
  source.connect(GainNode(output.context, gain: 0.35 * strength)).connect(output)
  source.start()
}

// A glassy tone that swells from nothing.
pub fn hum(output: AudioNode, length: Length, strength: F64) {
  context = output.context
  now = context.current_time
  wave = PeriodicWave(context, imag: [0.0, 1.0, 0.35, 0.16, 0.05])
  tone = OscillatorNode(context, frequency: hertz(length), periodic_wave: wave)
  swell = GainNode(context, gain: 0)
  swell.gain.set_target_at_time(0.12 * strength * gentleness(length), now, 0.2)
  swell.gain.set_target_at_time(0, now + 0.7, 0.8)
  tone.connect(swell).connect(output)
  tone.start(now)
  tone.stop(now + 5.0)
}

// A band of noise that rises and falls as it passes from left to right.
pub fn whoosh(output: AudioNode, noise: AudioBuffer, seconds: F64, strength: F64) {
  context = output.context
  now = context.current_time
  source = AudioBufferSourceNode(context, buffer: noise, loop_value: true)
  band = BiquadFilterNode(context, type: :bandpass, q: 2)
  (swell, place) = (GainNode(context, gain: 0), StereoPannerNode(context))
  band.frequency.set_value_curve_at_time(
    [250.0, 500.0, 400.0 + 500.0 * strength, 300.0],
    now,
    seconds,
  )
  swell.gain.set_value_curve_at_time([0.0, 0.1 * strength, 0.14 * strength, 0.0], now, seconds)
  place.pan.set_value_curve_at_time([-0.8, 0.8], now, seconds)
  source.connect(band).connect(swell).connect(place).connect(output)
  source.start(now)
  source.stop(now + seconds)
}

// A held note is shrill on the shortest strings, so those are played more softly.
fn gentleness(length: Length) -> F64 { min(F64(length) / 8.0, 1.0).sqrt() }
