// The round of the day, and what's played when.
import ./chords { Chord }

pub const hours_of_daylight = 9

// The residents climb up at dusk, play a chord in each bar, and climb down at night.
pub type Time = day(hour: Int) | dusk | concert(bar: Int) | night

pub table length_of(time: Time) -> Duration {
  :day(_)     => 10s
  :dusk       => 5s
  :concert(_) => 6s
  :night      => 4s
}

pub fn Time.is_evening(self) -> Bool { self is :dusk | :concert(_) }

// A concert has one more bar than it has chords, since it ends by coming home to the first.
pub fn Time.next(self, chord_count: Size) -> Time {
  match self {
    :day(hour) => if hour + 1 < hours_of_daylight { :day(hour + 1) } else { :dusk }
    :dusk => if chord_count > 0 { :concert(0) } else { :night }
    :concert(bar) => if bar < chord_count { :concert(bar + 1) } else { :night }
    :night => :day(0)
  }
}

pub fn Time.chord(self, chords: [Chord]) -> Chord? {
  claim if result is some(chord) { chords.has(chord) }
  claim (result is not none) == (self is :concert(_) and not chords.is_empty())

  // The bars take the chords in order, and the last comes home to the first.
  claim if self is :concert(bar) and 0 <= bar < chords.size { result == chords[bar] }
  claim if self == :concert(chords.size) { result == chords.first() }

  // A concert never stops away from home, even if chords have been taken down since it began.
  claim if self is :concert(_) and @next(chords.size) == :night { result == chords.first() }

  :concert(bar) = self else return none
  if 0 <= bar < chords.size { chords[bar] } else { chords.first() }
}
