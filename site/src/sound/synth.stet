// The real speaker, which is built from Web Audio's nodes.
import browser
import ../rules/strings { Length, Span }
import ../rules/village { columns }
import ./speaker { Speaker, Stroke, Touch }
import ./voices
import ./waveforms

const echo_seconds = 3

// Sound takes a moment to start, so a note waits for it. After this long the note is dropped, or it
// would be heard out of time.
const longest_wait = 500ms

type Device { context: AudioContext, echo: AudioBuffer, noise: AudioBuffer }

// Voices connect to `input`, which reaches `volume` both directly and by way of the valley's echo.
// One that has to end on time connects to `direct`, which has no echo.
type Mixer { input: GainNode, direct: AudioNode, volume: GainNode, noise: AudioBuffer }

var device: Device? = none
var is_switched_on = false

// There's a mixer only while sound is getting out. Each silence ends with a new one, so that
// nothing from before it is heard afterward.
var mixer: Mixer? = none
var bows = List<(GainNode, Stroke)>()
var plucks = Map<Length, AudioBuffer>()

pub data Synth {}

pub Synth is Speaker {
  fn switch(self, is_on: Bool) { switch_to(is_on) }

  fn wait_for_sound(self) -> Speaker.wait_for_sound {
    if await mixer_soon() is none { :silent } else { :ready }
  }

  fn next_start(self) -> Speaker.next_start {
    await next_mixer()
    :started
  }

  fn sound(self, note: Span, touch: Touch, strength: F64) {
    if synth.mixer is some(mix) { start_note(mix, note, touch, strength) }
  }

  fn pluck(self, notes: [Span]) {
    if synth.mixer is some(mix) { start_plucks(mix, notes) }
  }

  fn bow(self, notes: [Span], time: Duration, stroke: Stroke) {
    if synth.mixer is some(mix) {
      draw_bows(mix, notes, seconds_in(time), stroke)
    } else {
      resume()
    }
  }

  fn whoosh(self, time: Duration, strength: F64) { start_whoosh(seconds_in(time), strength) }
}

fn seconds_in(time: Duration) -> F64 { F64(time.ms()) / 1000.0 }

fn start_note(mix: Mixer, note: Span, touch: Touch, strength: F64) {
  output = output_for(mix.input, note)
  match touch {
    :plucked => voices.pluck(output, pluck_of(note.length()), strength)
    :hummed => voices.hum(output, note.length(), strength)
    :blown => {
      voices.pluck(output, pluck_of(note.length()), 0.4 * strength)
      voices.hum(output, note.length(), strength)
    }
  }
}

fn start_plucks(mix: Mixer, notes: [Span]) {
  for note in notes {
    voices.pluck(output_for(mix.input, note), pluck_of(note.length()), 0.8)
  }
}

fn draw_bows(mix: Mixer, notes: [Span], seconds: F64, stroke: Stroke) {
  for (bow, drawn) in @bows {
    bow.gain.set_target_at_time(
      0,
      bow.context.current_time,
      if drawn == :crisp { 0.02 } else { 0.2 },
    )
  }

  @bows.clear()
  for note in notes {
    bow = GainNode(mix.input.context)
    bow.connect(output_for(if stroke == :crisp { mix.direct } else { mix.input }, note))
    voices.bow(bow, note.length(), seconds, stroke)
    @bows.push((bow, stroke))
  }
}

action start_whoosh(seconds: F64, strength: F64) {
  overlap if running

  mix = await mixer_soon() else return
  voices.whoosh(mix.input, mix.noise, seconds, strength)
}

// Mute ends the wait, so that nothing from before it is heard afterward.
fn mixer_soon() -> Mixer? {
  if @mixer is none {
    resume()
    await race(
      () => { await until @mixer is not none or not @is_switched_on },
      () => await sleep(longest_wait),
    )
  }

  @mixer
}

fn next_mixer() {
  await until @mixer is none
  await until @mixer is not none
}

fn switch_to(is_on: Bool) {
  @is_switched_on = is_on
  if @device is none and window.supports("AudioContext") { @device = new_device() }
  if is_on { resume() }
  update_mixer()
}

// A phone may suspend the sound, as for a call. If it won't resume now, the next note tries again.
action resume() {
  restart if running

  context = @device?.context else return
  await context.resume() catch _ { return }
}

task follow_device {
  run while @device is some(device)

  loop {
    update_mixer()
    _ = await device.context.next_statechange()
  }
}

fn update_mixer() {
  if @device is some(device) and @is_switched_on and device.context.state == :running {
    if @mixer is none { @mixer = new_mixer(device) }
  } else if @mixer.take() is some(mix) {
    unplug(mix.volume)
  }
}

// Sound that's still playing fades first, so that it doesn't click.
action unplug(volume: GainNode) {
  overlap if running

  if volume.context.state == :running {
    volume.gain.set_target_at_time(0, volume.context.current_time, 0.03)
    await sleep(300ms)
  }

  volume.disconnect()
}

// A note is heard from its own side of the village.
fn output_for(input: AudioNode, note: Span) -> StereoPannerNode {
  across = F64(note.left + note.right) / F64(columns - 1) - 1.0
  place = StereoPannerNode(input.context, pan: 0.8 * across)
  place.connect(input)
  place
}

fn new_device() -> Device {
  context = AudioContext()
  noise = buffer_of(waveforms.noise(7, 2 * waveforms.sample_rate))
  Device { context, echo: echo_for(context), noise }
}

fn new_mixer(device: Device) -> Mixer {
  context = device.context
  (input, volume) = (GainNode(context), GainNode(context, gain: 0.8))
  limiter = DynamicsCompressorNode(context, threshold: -14, knee: 12, ratio: 12)
  echo = ConvolverNode(context, buffer: device.echo)
  input.connect(limiter)
  input.connect(echo).connect(GainNode(context, gain: 0.7)).connect(limiter)
  limiter.connect(volume).connect(context.destination)
  Mixer { input, direct: limiter, volume, noise: device.noise }
}

fn echo_for(context: AudioContext) -> AudioBuffer {
  buffer = context.create_buffer(2, context.sample_rate * F64(echo_seconds), context.sample_rate)
  for ear in 0..2 {
    buffer.copy_to_channel(waveforms.valley_echo(ear, buffer.length), ear)
  }

  buffer
}

fn pluck_of(length: Length) -> AudioBuffer {
  if @plucks.get(length) is some(known) { return known }
  buffer = buffer_of(waveforms.plucked(length))
  @plucks[length] = buffer
  buffer
}

fn buffer_of(samples: [F32]) -> AudioBuffer {
  buffer = AudioBuffer(length: samples.size, sample_rate: waveforms.sample_rate)
  buffer.copy_to_channel(samples, 0)
  buffer
}
