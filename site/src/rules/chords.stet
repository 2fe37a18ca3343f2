// How the villagers choose the evening's chords.
import ./harmony { complexity }
import ./strings { Length, Span, is_real_note, notes_of }
import ./village { Village }

const chords_in_a_concert = 6

// Three notes, from the longest to the shortest.
pub data Chord { bass: Span, middle: Span, top: Span }

pub fn Chord.complexity(self) -> Int {
  (bass, middle, top) = (@bass.length(), @middle.length(), @top.length())
  complexity(bass, middle) + complexity(bass, top) + complexity(middle, top)
}

// A village that has under three lengths plays a duet or a solo, in which a note is doubled. This
// lists that note once.
pub fn Chord.notes(self) -> List<Span> { one_of_each_length([@bass, @middle, @top]) }

pub fn Chord.lengths(self) -> List<Length> { @notes().map(note => note.length()) }

spec fn is_triad(chord: Chord) -> Bool {
  chord.bass.length() > chord.middle.length() > chord.top.length()
}

spec fn is_made_of(chord: Chord, notes: [Span]) -> Bool {
  notes.has(chord.bass) and notes.has(chord.middle) and notes.has(chord.top)
}

spec fn is_triad_over(chord: Chord, bass: Span, notes: [Span]) -> Bool {
  is_triad(chord) and chord.bass == bass and notes.has(chord.middle) and notes.has(chord.top)
}

spec fn has_no_triad(bass: Span, notes: [Span]) -> Bool {
  every middle in notes {
    every top in notes { not is_triad(Chord { bass, middle, top }) }
  }
}

// If the notes can make a triad over this bass, the chord is a triad that's at least as simple.
spec fn beats_all_over(chord: Chord, bass: Span, notes: [Span]) -> Bool {
  every middle in notes {
    every top in notes {
      rival = Chord { bass, middle, top }
      if is_triad(rival) { is_triad(chord) and chord.complexity() <= rival.complexity() }
    }
  }
}

pub fn concert_in(village: Village) -> List<Chord> {
  // Nobody is ever sent to bow thin air.
  claim every chord in result {
    every note in chord.notes() { is_real_note(village, note) }
  }

  // So all that's claimed of `choose_chords` holds of the whole village.
  claim result == choose_chords(notes_of(village))

  choose_chords(notes_of(village))
}

// The evening's chords, simplest first. The villagers find the simplest chord over each bass, and
// keep the best of those. So the bass moves, and the music has somewhere to go.
fn choose_chords(notes: [Span]) -> List<Chord> {
  claim every chord in result { is_made_of(chord, notes) }
  claim result.is_empty() == notes.is_empty()
  claim every chord in result { beats_all_over(chord, chord.bass, notes) }
  claim every i in 1..result.size { result[i - 1].complexity() <= result[i].complexity() }

  // The concert opens with the simplest triad of all.
  claim result.is_empty() or every bass in notes { beats_all_over(result[0], bass, notes) }

  choices = one_of_each_length(notes)
  var triads = simplest_over_each(choices)
  if triads.is_empty() {
    bass = choices.first() else return []
    top = choices[choices.size - 1]
    return [Chord { bass, middle: top, top }]
  }

  triads.truncate(chords_in_a_concert)
  triads
}

fn simplest_over_each(notes: [Span]) -> List<Chord> {
  claim every chord in result { is_triad(chord) and is_made_of(chord, notes) }
  claim every chord in result { beats_all_over(chord, chord.bass, notes) }
  claim every i in 1..result.size { result[i - 1].complexity() <= result[i].complexity() }
  claim every bass in notes {
    if result.is_empty() {
      has_no_triad(bass, notes)
    } else {
      beats_all_over(result[0], bass, notes)
    }
  }

  var triads = List<Chord>()
  for i, bass in notes {
    invariant every done in notes[..i] {
      has_no_triad(done, notes) or any chord in triads { beats_all_over(chord, done, notes) }
    }

    if simplest_over(bass, notes) is some(chord) { triads.push(chord) }
  }

  spec unsorted = triads
  triads.sort_by(chord => chord.complexity())
  prove every chord in unsorted { triads[0].complexity() <= chord.complexity() }
  triads
}

fn simplest_over(bass: Span, notes: [Span]) -> Chord? {
  claim if result is some(chord) {
    is_triad_over(chord, bass, notes) and beats_all_over(chord, bass, notes)
  } else {
    has_no_triad(bass, notes)
  }

  triads_over(bass, notes).min_by(chord => chord.complexity())
}

fn triads_over(bass: Span, notes: [Span]) -> List<Chord> {
  claim every chord in result { is_triad_over(chord, bass, notes) }
  claim every middle in notes {
    every top in notes {
      if is_triad(Chord { bass, middle, top }) { result.has(Chord { bass, middle, top }) }
    }
  }

  notes
    .flat_map(middle => notes.map(top => Chord { bass, middle, top }))
    .filter(chord => bass.length() > chord.middle.length() > chord.top.length())
}

// The longest comes first, so that a tie between chords doesn't depend on where the strings hang.
fn one_of_each_length(notes: [Span]) -> List<Span> {
  claim every kept in result { notes.has(kept) }
  claim every note in notes {
    any kept in result { kept.length() == note.length() }
  }

  var kept = List<Span>()
  for note in notes {
    if not kept.any(other => other.length() == note.length()) { kept.push(note) }
  }

  kept.sort_by(note => -note.length())
  kept
}
