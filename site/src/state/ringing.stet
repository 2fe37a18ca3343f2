// Which notes are sounding. The picture and the speaker both follow from here.
import ../rules/harmony { complexity, in_sympathy }
import ../rules/song { Bar }
import ../rules/strings { Length, Span }
import ../sound/speaker { Speaker, Touch }
import ./town

const ring_time = 3s
const swell_time = 1s
const strum_gap = 110ms

// If the note rings in sympathy, `answers` is the length that set it going.
pub data Ring { id: Int, strength: F64, answers: Length?, is_swelling: Bool = true }

// A browser allows no sound until the player has done something, so at first it's waiting.
type Sound = waiting | playing | muted

var sound = Sound.waiting
var next_id = 0

pub var rings = Map<Span, Ring>()
pub live is_audible = @sound == :playing

pub fn wake_sound() {
  if @sound == :waiting { toggle_sound() }
}

pub fn toggle_sound() {
  @sound = if @is_audible { :muted } else { :playing }
  Speaker.switch(@is_audible)
}

pub fn play(note: Span, touch: Touch, strength: F64) {
  // A note that has gone doesn't stir its relations either.
  if not town.notes.has(note) { return }
  ring(note, touch, strength, none)
  stir_relations(note, strength)
}

// A note that's been played itself is already louder than sympathy would make it. One that's still
// swelling is left alone too, or a crowded village would start thousands of voices in one gust.
pub fn stir_relations(note: Span, strength: F64) {
  for other in in_sympathy(town.notes, note) {
    if @rings.get(other) is some(current) and (current.is_swelling or current.answers is none) {
      continue
    }

    share = 1.2 / F64(complexity(note.length(), other.length()))
    ring(other, :hummed, strength * share, note.length())
  }
}

pub action strum(notes: List<Span>) {
  overlap if running

  wake_sound()
  for note in notes {
    play(note, :plucked, 1.0)
    await sleep(strum_gap)
  }
}

// A bar's notes start in one instant, since a strum could lose one of them on its way.
pub action pluck_bar(bar: Bar) {
  restart if running

  wake_sound()
  for note in bar.played_on(town.notes) { vibrate(note, 1.0, none) }
  if @is_audible and await Speaker.wait_for_sound() is not :ready { return }

  // The song and the village may both have changed during that wait.
  if not town.song.bars.has(bar) { return }
  notes = bar.played_on(town.notes)
  if @is_audible and not notes.is_empty() { Speaker.pluck(notes) }
  for note in notes { stir_relations(note, 1.0) }
}

pub fn ring(note: Span, touch: Touch, strength: F64, answers: Length?) {
  // A tune or a strum takes a while, in which one of its notes may be taken down.
  if not town.notes.has(note) { return }

  is_doubled = touch == :hummed and is_humming(note.length())
  if @is_audible and not is_doubled { sound_when_ready(note, touch, strength) }
  vibrate(note, strength, answers)
}

action vibrate(note: Span, strength: F64, answers: Length?) {
  overlap if running

  id = @next_id
  @next_id += 1
  @rings[note] = Ring { id, strength, answers }

  await sleep(swell_time)
  if edit @rings.get(note) is some(current) and current.id == id { current.is_swelling = false }
  await sleep(ring_time - swell_time)
  @rings.retain((_, other) => other.id != id)
}

action sound_when_ready(note: Span, touch: Touch, strength: F64) {
  overlap if running

  if await Speaker.wait_for_sound() is :ready and town.notes.has(note) {
    Speaker.sound(note, touch, strength)
  }
}

// Notes of one length sound alike, so one voice does for all those that answer together.
fn is_humming(length: Length) -> Bool {
  @rings.any(
    (note, other) => note.length() == length and other.is_swelling and other.answers is not none
  )
}
