// The time of day, the song and the concert. What's bowed is worked out afresh from the village as
// it stands, so nobody goes on bowing a string that has been taken down.
import ../rules/chords { Chord }
import ../rules/concert { concert_in }
import ../rules/day { Time, length_of }
import ../rules/harmony { complexity, descant }
import ../rules/song { Bar, beat }
import ../rules/strings { Span }
import ../sound/speaker { Speaker }
import ./ringing
import ./town

pub var time = Time.day(0)

// This lets "Play the song" start bar 1 again while that bar is playing.
var requests = 0

pub live can_play_song = town.song.would_sound(town.notes)
pub live bar: Bar? = @time.bar_of(town.song)
pub live chords = concert_in(town.village)
pub live chord: Chord? = @time.chord(@chords)
pub live bowed: List<Span> = @bar?.played_on(town.notes) else @chord?.notes() else []

// Notes of one length sound alike, so a chord carries on if a player only moves to a twin.
live bowed_lengths = @bowed.map(note => note.length())

pub fn begin_or_end() {
  ringing.wake_sound()
  @time = if @time.is_evening() { :night } else { :dusk }
}

pub fn play_song() {
  ringing.wake_sound()
  @time = :song(0)
  @requests += 1
}

task pass_time {
  restart on @time, @requests

  if @time is :song(_) { await play_out_bar() } else { await sleep(length_of(@time, town.song)) }
  @time = @time.next(if @can_play_song { town.song.bars.size } else { 0 }, @chords.size)
}

// Waits until the bar is over or gone. A bar that's changed keeps the time that it has had. If both
// its lengths and its beats change, another has taken its place, and that gets all of its own time.
fn play_out_bar() {
  var began = Clock.monotonic()
  loop {
    playing = copy @bar else return
    left = playing.time() - (Clock.monotonic() - began)
    if left <= 0s { return }
    await race(() => await sleep(left), () => { await until @bar != playing })

    next = @bar else return
    if next == playing { return }
    if next.lengths != playing.lengths and next.beats != playing.beats { began = Clock.monotonic() }
  }
}

task draw_bows {
  run while ringing.is_audible
  restart on @time, @requests, @bar, @bowed_lengths

  // After a silence, the residents strike the chord that they're on.
  loop {
    Speaker.bow(
      @bowed,
      length_of(@time, town.song),
      if @time is :song(_) { :crisp } else { :lingering },
    )
    if await Speaker.next_start() is not :started { return }
  }
}

task accompany {
  restart on @time, @requests, @bowed_lengths

  for note in @bowed { ringing.stir_relations(note, 0.4) }
  if @time is :song(_) { return }
  for note in descant(town.notes, @bowed) {
    await sleep(beat)
    closest = @bowed.min_by(other => complexity(note.length(), other.length()))
    ringing.ring(note, :blown, 0.7, closest?.length())
  }
}
