// Each voice plays into `output`, and stops by itself.
import browser
import ../rules/harmony { hertz }
import ../rules/strings { Length }
import ./speaker { Stroke }

pub fn pluck(output: AudioNode, buffer: AudioBuffer, strength: F64) {
  source = AudioBufferSourceNode(output.context, buffer: buffer)
  source.connect(GainNode(output.context, gain: 0.35 * strength)).connect(output)
  source.start()
}

// A glassy tone that swells from nothing.
pub fn hum(output: AudioNode, length: Length, strength: F64) {
  context = output.context
  now = context.current_time
  wave = PeriodicWave(context, imag: [0.0, 1.0, 0.35, 0.16, 0.05])
  tone = OscillatorNode(context, frequency: hertz(length), periodic_wave: wave)
  swell = GainNode(context, gain: 0)
  swell.gain.set_target_at_time(0.12 * strength * gentleness(length), now, 0.2)
  swell.gain.set_target_at_time(0, now + 0.7, 0.8)
  tone.connect(swell).connect(output)
  tone.start(now)
  tone.stop(now + 5.0)
}

// A bow drags a string and lets it slip, which makes a sawtooth. The tone brightens and the vibrato
// widens as the player leans in.
pub fn bow(output: AudioNode, length: Length, seconds: F64, stroke: Stroke) {
  context = output.context
  (now, pitch) = (context.current_time, hertz(length))
  (span, pressure) = pressure_of(stroke, seconds)
  tone = OscillatorNode(context, frequency: pitch, type: :sawtooth)
  vibrato = OscillatorNode(context, frequency: 5.8 - F64(length) / 20.0)
  (depth, swell) = (GainNode(context, gain: 0), GainNode(context, gain: 0))
  body = BiquadFilterNode(context, type: :peaking, frequency: 420, q: 1.5, gain: 5)
  brightness = BiquadFilterNode(context, type: :lowpass, q: 0.5)

  depth.gain.set_value_curve_at_time(pressure.map(p => 8.0 * p * p), now, span)
  swell.gain.set_value_curve_at_time(pressure.map(p => 0.09 * p * gentleness(length)), now, span)
  brightness.frequency.set_value_curve_at_time(
    pressure.map(p => 2.0 * pitch + 1200.0 * p),
    now,
    span,
  )
  vibrato.connect(depth)
  depth.connect(tone.detune)
  tone.connect(body).connect(brightness).connect(swell).connect(output)
  for oscillator in [tone, vibrato] {
    oscillator.start(now)
    oscillator.stop(now + span)
  }
}

// How long a stroke lasts, and how hard the bow presses at even steps through it.
fn pressure_of(stroke: Stroke, seconds: F64) -> (F64, List<F64>) {
  match stroke {
    :lingering => (seconds + 1.0, [0.0, 0.7, 0.9, 1.0, 1.0, 0.95, 0.9, 0.8, 0.7, 0.5, 0.0])
    :crisp => {
      // A step is about a twentieth of a second, so a bar of any length starts and ends as sharply.
      steps = (20.0 * seconds).to_int() else panic("a bar is finite")
      easing = List.filled_by(steps, step => 1.0 - 0.25 * F64(step) / F64(steps))
      (seconds, [0.0, 0.7] + easing + [0.4, 0.0])
    }
  }
}

// A band of noise that rises and falls as it passes from left to right.
pub fn whoosh(output: AudioNode, noise: AudioBuffer, seconds: F64, strength: F64) {
  context = output.context
  now = context.current_time
  source = AudioBufferSourceNode(context, buffer: noise, loop_value: true)
  band = BiquadFilterNode(context, type: :bandpass, q: 2)
  (swell, place) = (GainNode(context, gain: 0), StereoPannerNode(context))
  band.frequency.set_value_curve_at_time(
    [250.0, 500.0, 400.0 + 500.0 * strength, 300.0],
    now,
    seconds,
  )
  swell.gain.set_value_curve_at_time([0.0, 0.1 * strength, 0.14 * strength, 0.0], now, seconds)
  place.pan.set_value_curve_at_time([-0.8, 0.8], now, seconds)
  source.connect(band).connect(swell).connect(place).connect(output)
  source.start(now)
  source.stop(now + seconds)
}

// A held note is shrill on the shortest strings, so those are played more softly.
fn gentleness(length: Length) -> F64 { min(F64(length) / 8.0, 1.0).sqrt() }
