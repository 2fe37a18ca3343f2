// The player's song. A bar names lengths and not notes, so it outlasts the strings that play it.
import ./strings { Length, Span }

pub const beat = 750ms
pub const max_bars = 32
pub const max_lengths = 3

pub type Beats = Int where it == 1 or it == 2 or it == 4 or it == 8
pub const beat_choices: List<Beats> = [1, 2, 4, 8]

// The longest comes first, so that there's just one way to write a chord. A rest has no lengths.
pub data Bar { lengths: List<Length> = [], beats: Beats = 4 }
  where lengths.size <= max_lengths
    and (lengths.size < 2 or lengths[0] > lengths[1])
    and (lengths.size < 3 or lengths[1] > lengths[2])

pub fn Bar.time(self) -> Duration { beat * @beats }

// The lengths that none of these notes has.
pub fn Bar.needs(self, notes: [Span]) -> List<Length> {
  claim every length: Length {
    result.has(length) == (@lengths.has(length) and every note in notes { note.length() != length })
  }

  @lengths.filter(length => not notes.any(note => note.length() == length))
}

// The notes that play the bar. There are none unless it can be played whole.
pub fn Bar.played_on(self, notes: [Span]) -> List<Span> {
  claim every note in result { notes.has(note) }
  claim if @needs(notes).is_empty() { is_whole(self, result) } else { result.is_empty() }

  var found = List<Span>()
  for length in @lengths {
    found.push(notes.first_where(note => note.length() == length) else return [])
  }

  found
}

// There's a note for each of the bar's lengths, and no other.
pub spec fn is_whole(bar: Bar, notes: [Span]) -> Bool {
  notes.size == bar.lengths.size
    and every i in 0..notes.size { notes[i].length() == bar.lengths[i] }
}

pub data Song { bars: List<Bar> = [] } where bars.size <= max_bars

pub fn Song.would_sound(self, notes: [Span]) -> Bool {
  claim result == any bar in @bars { not bar.lengths.is_empty() and bar.needs(notes).is_empty() }

  @bars.any(bar => not bar.played_on(notes).is_empty())
}

pub type Alteration = put_in(Length) | take_out(Length) | last_for(Beats)

// A bar's place counts from 0.
pub type Edit =
  | append(Bar)
  | alter(place: Size, Alteration)
  | move_earlier(place: Size)
  | move_later(place: Size)
  | delete(place: Size)

// Returns the reason, if the edit would take the song past one of its limits.
pub fn Song.refusal(self, song_edit: Edit) -> Text? {
  match song_edit {
    :append(_) if @bars.size == max_bars => "A song has up to 32 bars. Delete one to make room."
    :alter(place, :put_in(length))
      if @bars.get(place) is some(bar) and bar.is_too_full_for(length) =>
        "A bar holds up to three lengths. Take one out to make room."
    else => none
  }
}

fn Bar.is_too_full_for(self, length: Length) -> Bool {
  @lengths.size == max_lengths and not @lengths.has(length)
}

// An edit changes nothing if it's refused, or if its bar has gone, as it may have in another tab.
pub fn Song.edited(self, song_edit: Edit) -> Song {
  claim if @refusal(song_edit) is not none { result == self }

  // An edit does what it says, and leaves every other bar as it was.
  claim match song_edit {
    :append(bar) => result.bars == if @bars.size < 32 { @bars + [bar] } else { @bars }
    :alter(place, how) if place < @bars.size =>
      result.bars == @bars.with_item_at(place, @bars[place].altered(how))
    :move_earlier(place) if 0 < place < @bars.size => trades_places(@bars, result.bars, place - 1)
    :move_later(place) if place + 1 < @bars.size => trades_places(@bars, result.bars, place)
    :delete(place) if place < @bars.size => result.bars == @bars.without(place)
    else => result == self
  }

  var bars = @bars
  match song_edit {
    :append(bar) if bars.size < max_bars => bars.push(bar)
    :alter(place, how) if place < bars.size => bars[place] = bars[place].altered(how)
    :move_earlier(place) if 0 < place < bars.size => bars.swap(place - 1, place)
    :move_later(place) if place < bars.size - 1 => bars.swap(place, place + 1)
    :delete(place) if place < bars.size => bars.remove(place)
    else => {}
  }

  Song { bars }
}

spec fn trades_places(before: [Bar], after: [Bar], first: Int) -> Bool {
  after == before.with_item_at(first, before[first + 1]).with_item_at(first + 1, before[first])
}

fn Bar.altered(self, how: Alteration) -> Bar {
  claim result.beats == if how is :last_for(beats) { beats } else { @beats }
  claim every length: Length {
    result.lengths.has(length)
      == if @lengths.has(length) {
        how != :take_out(length)
      } else {
        how == :put_in(length) and @lengths.size < 3
      }
  }

  var lengths = @lengths
  match how {
    :put_in(length) => if lengths.size < max_lengths and not lengths.has(length) {
      lengths.insert(lengths.find_where(other => other < length) else lengths.size, length)
    }
    :take_out(length) => if lengths.find(length) is some(place) { lengths.remove(place) }
    :last_for(beats) => return Bar { lengths, beats }
  }

  Bar { lengths, beats: @beats }
}
