// The round of the day, and what's played when.
import ./chords { Chord }
import ./song { Bar, Song }

pub const hours_of_daylight = 9

// The residents climb up at dusk, play the song and then their own chords, and climb down at night.
pub type Time = day(hour: Int) | dusk | song(place: Int) | concert(turn: Int) | night

pub fn length_of(time: Time, song: Song) -> Duration {
  match time {
    :day(_) => 10s
    :dusk => 5s
    :song(_) => time.bar_of(song)?.time() else 0s
    :concert(_) => 6s
    :night => 4s
  }
}

pub fn Time.is_evening(self) -> Bool { self is :dusk | :song(_) | :concert(_) }
pub fn Time.is_dark(self) -> Bool { self is :song(_) | :concert(_) }

// A concert has one more turn than it has chords, since it ends by coming home to the first.
// `song_size` is 0 if the song is to be skipped.
pub fn Time.next(self, song_size: Size, chord_count: Size) -> Time {
  match self {
    :day(hour) => if hour + 1 < hours_of_daylight { :day(hour + 1) } else { :dusk }
    :dusk if song_size > 0 => :song(0)
    :song(place) if place < song_size - 1 => :song(place + 1)
    :dusk | :song(_) => if chord_count > 0 { :concert(0) } else { :night }
    :concert(turn) => if turn < chord_count { :concert(turn + 1) } else { :night }
    :night => :day(0)
  }
}

pub fn Time.bar_of(self, song: Song) -> Bar? {
  :song(place) = self else return none
  song.bars.get(place)
}

pub fn Time.chord(self, chords: [Chord]) -> Chord? {
  claim if result is some(chord) { chords.has(chord) }
  claim (result is not none) == (self is :concert(_) and not chords.is_empty())

  // The turns take the chords in order, and the last comes home to the first.
  claim if self is :concert(turn) and 0 <= turn < chords.size { result == chords[turn] }
  claim if self == :concert(chords.size) { result == chords.first() }

  // A concert never stops away from home, even if chords have been taken down since it began.
  claim if self is :concert(_) and @next(0, chords.size) == :night { result == chords.first() }

  :concert(turn) = self else return none
  if 0 <= turn < chords.size { chords[turn] } else { chords.first() }
}
