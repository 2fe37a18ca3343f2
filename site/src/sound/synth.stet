// The real speaker, which is built from Web Audio's nodes.
import browser
import ../rules/strings { Length, Span }
import ../rules/village { columns }
import ./speaker { Speaker, Touch }
import ./voices
import ./waveforms

const echo_seconds = 3

// Voices connect to `input`, which reaches `volume` both directly and by way of the valley's echo.
type Mixer { context: AudioContext, input: GainNode, volume: GainNode, noise: AudioBuffer }

var mixer: Mixer? = none
var bows = List<GainNode>()
var plucks = Map<Length, AudioBuffer>()

pub data Synth {}

pub Synth is Speaker {
  fn switch(self, is_on: Bool) {
    set_volume(if is_on { 0.8 } else { 0.0 })
  }

  fn sound(self, note: Span, touch: Touch, strength: F64) {
    output = output_for(note) else return
    match touch {
      :plucked => voices.pluck(output, pluck_of(note.length()), strength)
      :hummed => voices.hum(output, note.length(), strength)
      :blown => {
        voices.pluck(output, pluck_of(note.length()), 0.4 * strength)
        voices.hum(output, note.length(), strength)
      }
    }
  }

  fn bow(self, notes: [Span], time: Duration) { change_bows(notes, seconds_in(time)) }
  fn whoosh(self, time: Duration, strength: F64) { start_whoosh(seconds_in(time), strength) }
}

fn seconds_in(time: Duration) -> F64 { F64(time.ms()) / 1000.0 }

fn change_bows(notes: [Span], seconds: F64) {
  for bow in @bows {
    bow.gain.set_target_at_time(0, bow.context.current_time, 0.2)
  }

  @bows.clear()
  for note in notes {
    output = output_for(note) else return
    bow = GainNode(output.context)
    bow.connect(output)
    voices.bow(bow, note.length(), seconds)
    @bows.push(bow)
  }
}

fn start_whoosh(seconds: F64, strength: F64) {
  if @mixer is some(mix) { voices.whoosh(mix.input, mix.noise, seconds, strength) }
}

fn set_volume(level: F64) {
  if @mixer is none and window.supports("AudioContext") { @mixer = new_mixer() }
  mix = @mixer else return
  mix.volume.gain.set_target_at_time(level, mix.context.current_time, 0.03)
  resume(mix.context)
}

// A phone may suspend the sound, as for a call. If it won't resume now, Listen tries again.
action resume(context: AudioContext) {
  overlap if running

  await context.resume() catch _ { return }
}

// A note is heard from its own side of the village.
fn output_for(note: Span) -> StereoPannerNode? {
  mix = try @mixer
  across = F64(note.left + note.right) / F64(columns - 1) - 1.0
  place = StereoPannerNode(mix.context, pan: 0.8 * across)
  place.connect(mix.input)
  place
}

fn new_mixer() -> Mixer {
  context = AudioContext()
  (input, volume) = (GainNode(context), GainNode(context))
  limiter = DynamicsCompressorNode(context, threshold: -14, knee: 12, ratio: 12)
  echo = ConvolverNode(context, buffer: echo_for(context))
  input.connect(limiter)
  input.connect(echo).connect(GainNode(context, gain: 0.7)).connect(limiter)
  limiter.connect(volume).connect(context.destination)
  Mixer { context, input, volume, noise: buffer_of(waveforms.noise(7, 2 * waveforms.sample_rate)) }
}

fn echo_for(context: AudioContext) -> AudioBuffer {
  buffer = context.create_buffer(2, context.sample_rate * F64(echo_seconds), context.sample_rate)
  for ear in 0..2 {
    buffer.copy_to_channel(waveforms.valley_echo(ear, buffer.length), ear)
  }

  buffer
}

fn pluck_of(length: Length) -> AudioBuffer {
  if @plucks.get(length) is some(known) { return known }
  buffer = buffer_of(waveforms.plucked(length))
  @plucks[length] = buffer
  buffer
}

fn buffer_of(samples: [F32]) -> AudioBuffer {
  buffer = AudioBuffer(length: samples.size, sample_rate: waveforms.sample_rate)
  buffer.copy_to_channel(samples, 0)
  buffer
}
