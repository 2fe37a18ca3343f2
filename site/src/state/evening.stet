// The time of day, and the concert. The chord is worked out afresh from the village as it stands,
// so nobody goes on bowing a string that has been taken down.
import ../rules/chords { Chord, concert_in }
import ../rules/day { Time, length_of }
import ../rules/harmony { complexity, descant }
import ../rules/strings { Span }
import ../sound/speaker { Speaker }
import ./ringing
import ./town

const beat = 750ms

pub var time = Time.day(0)
pub live chords = concert_in(town.village)
pub live chord: Chord? = @time.chord(@chords)
pub live bowed: List<Span> = @chord?.notes() else []

// Notes of one length sound alike, so a chord carries on if a player only moves to a twin.
live bowed_lengths = @bowed.map(note => note.length())

pub fn begin_or_end() {
  ringing.wake_sound()
  @time = if @time.is_evening() { :night } else { :dusk }
}

task pass_time {
  restart on @time

  await sleep(length_of(@time))
  @time = @time.next(@chords.size)
}

task draw_bows {
  run while ringing.is_audible
  restart on @time, @bowed_lengths

  // After a silence, the residents strike the chord that they're on.
  loop {
    Speaker.bow(@bowed, length_of(@time))
    if await Speaker.next_start() is not :started { return }
  }
}

task accompany {
  restart on @time, @bowed_lengths

  for note in @bowed { ringing.stir_relations(note, 0.4) }
  for note in descant(town.notes, @bowed) {
    await sleep(beat)
    closest = @bowed.min_by(other => complexity(note.length(), other.length()))
    ringing.ring(note, :blown, 0.7, closest?.length())
  }
}
