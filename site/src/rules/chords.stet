// What a chord is, and which of two is the simpler.
import ./harmony { complexity }
import ./naming { triad_name }
import ./strings { Length, Span }

// Three notes, from the longest to the shortest.
pub data Chord { bass: Span, middle: Span, top: Span }

pub fn Chord.complexity(self) -> Int {
  (bass, middle, top) = (@bass.length(), @middle.length(), @top.length())
  complexity(bass, middle) + complexity(bass, top) + complexity(middle, top)
}

// Of two chords that are equally simple, the one with the longer notes wins.
pub fn Chord.rank(self) -> (Int, Int, Int, Int) {
  (@complexity(), -@bass.length(), -@middle.length(), -@top.length())
}

// A village that has under three lengths plays a duet or a solo, in which a note is doubled. This
// lists that note once.
pub fn Chord.notes(self) -> List<Span> {
  claim if is_triad(self) { result == [@bass, @middle, @top] }
  claim every note in result { note == @bass or note == @middle or note == @top }
  claim has_length_of(@bass, result)
    and has_length_of(@middle, result)
    and has_length_of(@top, result)
  claim is_longest_first(result)

  one_of_each_length([@bass, @middle, @top])
}

pub fn Chord.lengths(self) -> List<Length> { @notes().map(note => note.length()) }

pub fn Chord.name(self) -> Text? { triad_name(@bass.length(), @middle.length(), @top.length()) }

pub fn triads_over(bass: Span, notes: [Span]) -> List<Chord> {
  claim every chord in result { is_triad_over(chord, bass, notes) }
  claim every middle in notes {
    every top in notes {
      if is_triad(Chord { bass, middle, top }) { result.has(Chord { bass, middle, top }) }
    }
  }

  notes
    .flat_map(middle => notes.map(top => Chord { bass, middle, top }))
    .filter(chord => bass.length() > chord.middle.length() > chord.top.length())
}

pub fn one_of_each_length(notes: [Span]) -> List<Span> {
  claim every kept in result { notes.has(kept) }
  claim every note in notes { has_length_of(note, result) }
  claim is_longest_first(result)

  var kept = List<Span>()
  for note in notes {
    invariant every j in 0..kept.size {
      every i in 0..j { kept[i].length() != kept[j].length() }
    }

    if not kept.any(other => other.length() == note.length()) { kept.push(note) }
  }

  kept.sort_by(note => -note.length())
  kept
}

pub spec fn is_triad(chord: Chord) -> Bool {
  chord.bass.length() > chord.middle.length() > chord.top.length()
}

pub spec fn has_length_of(note: Span, notes: [Span]) -> Bool {
  any other in notes { other.length() == note.length() }
}

// No length comes twice, either.
pub spec fn is_longest_first(notes: [Span]) -> Bool {
  every j in 0..notes.size {
    every i in 0..j { notes[i].length() > notes[j].length() }
  }
}

// This and `is_better` are the claims' own, so that they don't share a mistake in `Chord.rank`.
spec fn score(chord: Chord) -> Int {
  complexity(chord.bass.length(), chord.middle.length())
    + complexity(chord.bass.length(), chord.top.length())
    + complexity(chord.middle.length(), chord.top.length())
}

// The first is simpler. Or they tie, and it has the longer note where they first differ.
pub spec fn is_better(a: Chord, b: Chord) -> Bool {
  if score(a) != score(b) { return score(a) < score(b) }
  if a.bass.length() != b.bass.length() { return a.bass.length() > b.bass.length() }
  if a.middle.length() != b.middle.length() { return a.middle.length() > b.middle.length() }
  a.top.length() > b.top.length()
}

pub spec fn is_made_of(chord: Chord, notes: [Span]) -> Bool {
  notes.has(chord.bass) and notes.has(chord.middle) and notes.has(chord.top)
}

pub spec fn is_triad_over(chord: Chord, bass: Span, notes: [Span]) -> Bool {
  is_triad(chord) and chord.bass == bass and notes.has(chord.middle) and notes.has(chord.top)
}
