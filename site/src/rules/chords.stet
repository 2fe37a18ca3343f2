// How the villagers choose the evening's chords.
import ./harmony { complexity }
import ./naming { triad_name }
import ./strings { Length, Span, is_real_note, notes_of }
import ./village { Village }

const chords_in_a_concert = 6

// Three notes, from the longest to the shortest.
pub data Chord { bass: Span, middle: Span, top: Span }

pub fn Chord.complexity(self) -> Int {
  (bass, middle, top) = (@bass.length(), @middle.length(), @top.length())
  complexity(bass, middle) + complexity(bass, top) + complexity(middle, top)
}

// Of two chords that are equally simple, the one with the longer notes wins.
fn Chord.rank(self) -> (Int, Int, Int, Int) {
  (@complexity(), -@bass.length(), -@middle.length(), -@top.length())
}

// A village that has under three lengths plays a duet or a solo, in which a note is doubled. This
// lists that note once.
pub fn Chord.notes(self) -> List<Span> {
  claim if is_triad(self) { result == [@bass, @middle, @top] }
  claim every note in result { note == @bass or note == @middle or note == @top }
  claim has_length_of(@bass, result)
    and has_length_of(@middle, result)
    and has_length_of(@top, result)
  claim is_longest_first(result)

  one_of_each_length([@bass, @middle, @top])
}

pub fn Chord.lengths(self) -> List<Length> { @notes().map(note => note.length()) }

pub fn Chord.name(self) -> Text? { triad_name(@bass.length(), @middle.length(), @top.length()) }

spec fn is_triad(chord: Chord) -> Bool {
  chord.bass.length() > chord.middle.length() > chord.top.length()
}

spec fn has_length_of(note: Span, notes: [Span]) -> Bool {
  any other in notes { other.length() == note.length() }
}

// No length comes twice, either.
spec fn is_longest_first(notes: [Span]) -> Bool {
  every j in 0..notes.size {
    every i in 0..j { notes[i].length() > notes[j].length() }
  }
}

// This and `beats` are the claims' own, so that they don't share a mistake in `Chord.rank`.
spec fn score(chord: Chord) -> Int {
  complexity(chord.bass.length(), chord.middle.length())
    + complexity(chord.bass.length(), chord.top.length())
    + complexity(chord.middle.length(), chord.top.length())
}

// The first is simpler. Or they tie, and it has the longer note where they first differ.
spec fn beats(a: Chord, b: Chord) -> Bool {
  if score(a) != score(b) { return score(a) < score(b) }
  if a.bass.length() != b.bass.length() { return a.bass.length() > b.bass.length() }
  if a.middle.length() != b.middle.length() { return a.middle.length() > b.middle.length() }
  a.top.length() > b.top.length()
}

// Each has a bass of its own, and beats those that follow it.
spec fn is_in_order(chords: [Chord]) -> Bool {
  every j in 0..chords.size {
    every i in 0..j {
      beats(chords[i], chords[j]) and chords[i].bass.length() != chords[j].bass.length()
    }
  }
}

spec fn has_chord_over(bass: Span, chords: [Chord]) -> Bool {
  any chord in chords { chord.bass.length() == bass.length() }
}

spec fn is_made_of(chord: Chord, notes: [Span]) -> Bool {
  notes.has(chord.bass) and notes.has(chord.middle) and notes.has(chord.top)
}

spec fn is_triad_over(chord: Chord, bass: Span, notes: [Span]) -> Bool {
  is_triad(chord) and chord.bass == bass and notes.has(chord.middle) and notes.has(chord.top)
}

spec fn has_no_triad(bass: Span, notes: [Span]) -> Bool {
  every middle in notes {
    every top in notes { not is_triad(Chord { bass, middle, top }) }
  }
}

// If the notes can make a triad over this bass, the chord is a triad that none of those beats.
spec fn beats_all_over(chord: Chord, bass: Span, notes: [Span]) -> Bool {
  every middle in notes {
    every top in notes {
      rival = Chord { bass, middle, top }
      if is_triad(rival) { is_triad(chord) and not beats(rival, chord) }
    }
  }
}

pub fn concert_in(village: Village) -> List<Chord> {
  // Nobody is ever sent to bow thin air.
  claim every chord in result {
    every note in chord.notes() { is_real_note(village, note) }
  }

  // So all that's claimed of `choose_chords` holds of the whole village.
  claim result == choose_chords(notes_of(village))

  choose_chords(notes_of(village))
}

// The evening's chords, simplest first. The villagers find the simplest chord over each bass, and
// keep the best of those. So the bass moves, and the music has somewhere to go.
fn choose_chords(notes: [Span]) -> List<Chord> {
  claim every chord in result { is_made_of(chord, notes) }
  claim result.is_empty() == notes.is_empty()
  claim every chord in result { beats_all_over(chord, chord.bass, notes) }
  claim is_in_order(result)

  // A bass that has a triad is left out only if six others have better ones.
  claim result.size <= 6
  claim every bass in notes {
    has_no_triad(bass, notes)
      or has_chord_over(bass, result)
      or (result.size == 6 and every chord in result { beats_all_over(chord, bass, notes) })
  }

  // With no triad to play, there's one duet or solo, which has every length.
  claim every chord in result {
    is_triad(chord)
      or (result.size == 1 and every note in notes { has_length_of(note, chord.notes()) })
  }

  // The concert opens with the simplest triad of all.
  claim result.is_empty() or every bass in notes { beats_all_over(result[0], bass, notes) }

  choices = one_of_each_length(notes)
  var triads = simplest_over_each(choices)
  if triads.is_empty() {
    bass = choices.first() else return []
    top = choices[choices.size - 1]
    return [Chord { bass, middle: top, top }]
  }

  prove every chord in triads { beats_all_over(chord, chord.bass, notes) } by {
    twins_change_nothing(chord, choices, notes)
  }

  // The chords that are cut come after all those that are kept.
  spec all = triads
  triads.truncate(chords_in_a_concert)
  prove every bass in notes {
    if not has_no_triad(bass, notes) {
      beats_all_over(triads[0], bass, notes)
        and (has_chord_over(bass, triads)
          or (triads.size == 6 and every chord in triads { beats_all_over(chord, bass, notes) }))
    }
  } by {
    earlier_chords_beat(all, bass, notes)
  }

  triads
}

// Each named chord that the notes can make, once, on its simplest lengths. The simplest is first.
pub fn named_chords(notes: [Span]) -> List<Chord> {
  claim every chord in result { is_named_triad(chord, notes) }
  claim is_one_of_each_name(result)
  claim every rival: Chord {
    if is_named_triad(rival, notes) { has_as_good(rival, result) }
  }

  choices = one_of_each_length(notes)
  simplest = simplest_of_each_name(named_triads(choices))
  prove every rival: Chord {
    if is_named_triad(rival, notes) { has_as_good(rival, simplest) }
  } by {
    if is_named_triad(rival, notes) { twin_is_as_good(rival, choices, simplest) }
  }

  simplest
}

spec fn is_named_triad(chord: Chord, notes: [Span]) -> Bool {
  is_triad(chord) and is_made_of(chord, notes) and chord.name() is not none
}

// Each has a name of its own, and beats those that follow it.
spec fn is_one_of_each_name(chords: [Chord]) -> Bool {
  every j in 0..chords.size {
    every i in 0..j {
      chords[i].name() != chords[j].name() and beats(chords[i], chords[j])
    }
  }
}

spec fn has_as_good(rival: Chord, chords: [Chord]) -> Bool {
  any chord in chords { chord.name() == rival.name() and not beats(rival, chord) }
}

proof fn twin_is_as_good(rival: Chord, choices: [Span], chords: [Chord]) {
  require is_triad(rival) and rival.name() is not none
  require has_length_of(rival.bass, choices)
    and has_length_of(rival.middle, choices)
    and has_length_of(rival.top, choices)
  require every twin: Chord {
    if is_named_triad(twin, choices) { has_as_good(twin, chords) }
  }

  claim has_as_good(rival, chords)

  twin = Chord {
    bass: choices.first_where(note => note.length() == rival.bass.length()) else rival.bass,
    middle: choices.first_where(note => note.length() == rival.middle.length()) else rival.middle,
    top: choices.first_where(note => note.length() == rival.top.length()) else rival.top,
  }

  prove twin.name() == rival.name()
  prove is_named_triad(twin, choices)
}

fn named_triads(notes: [Span]) -> List<Chord> {
  claim every chord in result { is_named_triad(chord, notes) }
  claim every chord: Chord {
    if is_named_triad(chord, notes) { result.has(chord) }
  }

  var named = List<Chord>()
  for place, bass in notes {
    invariant every chord: Chord {
      if is_named_triad(chord, notes) and notes[..place].has(chord.bass) { named.has(chord) }
    }

    named.append(named_triads_over(bass, notes))
  }

  named
}

fn named_triads_over(bass: Span, notes: [Span]) -> List<Chord> {
  claim every chord in result {
    is_triad_over(chord, bass, notes) and chord.name() is not none
  }

  claim every chord: Chord {
    if is_triad_over(chord, bass, notes) and chord.name() is not none { result.has(chord) }
  }

  triads = triads_over(bass, notes)
  prove every chord: Chord {
    if is_triad_over(chord, bass, notes) { triads.has(chord) }
  }

  triads.filter(chord => chord.name() is not none)
}

fn simplest_of_each_name(chords: [Chord]) -> List<Chord> {
  claim every chord in result { chords.has(chord) }
  claim is_one_of_each_name(result)
  claim every rival in chords { has_as_good(rival, result) }

  ranked = chords.sorted_by(chord => chord.rank())
  var kept = List<Chord>()
  for place, chord in ranked {
    invariant every other in kept { ranked[..place].has(other) }
    invariant is_one_of_each_name(kept)
    invariant every rival in ranked[..place] { has_as_good(rival, kept) }

    if not kept.any(other => other.name() == chord.name()) { kept.push(chord) }
  }

  kept
}

proof fn twins_change_nothing(chord: Chord, choices: [Span], notes: [Span]) {
  require every note in notes { has_length_of(note, choices) }
  require beats_all_over(chord, chord.bass, choices)
  claim beats_all_over(chord, chord.bass, notes)
}

// The chords that come before a bass's own beat every triad over it.
proof fn earlier_chords_beat(chords: [Chord], bass: Span, notes: [Span]) {
  require is_in_order(chords)
  require every chord in chords { is_triad(chord) and beats_all_over(chord, chord.bass, notes) }
  claim every j in 0..chords.size {
    every i in 0..=j {
      if chords[j].bass.length() == bass.length() { beats_all_over(chords[i], bass, notes) }
    }
  }
}

fn simplest_over_each(notes: [Span]) -> List<Chord> {
  proved require is_longest_first(notes)
  claim every chord in result { is_triad(chord) and is_made_of(chord, notes) }
  claim every chord in result { beats_all_over(chord, chord.bass, notes) }
  claim is_in_order(result)
  claim every bass in notes { has_no_triad(bass, notes) or has_chord_over(bass, result) }

  var triads = List<Chord>()
  for i, bass in notes {
    invariant every done in notes[..i] { has_no_triad(done, notes) or has_chord_over(done, triads) }
    invariant every chord in triads {
      every later in notes[i..] { chord.bass.length() > later.length() }
    }

    invariant every k in 0..triads.size {
      every j in 0..k { triads[j].bass.length() != triads[k].bass.length() }
    }

    if simplest_over(bass, notes) is some(chord) { triads.push(chord) }
  }

  triads.sort_by(chord => chord.rank())
  triads
}

fn simplest_over(bass: Span, notes: [Span]) -> Chord? {
  claim if result is some(chord) {
    is_triad_over(chord, bass, notes) and beats_all_over(chord, bass, notes)
  } else {
    has_no_triad(bass, notes)
  }

  triads_over(bass, notes).min_by(chord => chord.rank())
}

fn triads_over(bass: Span, notes: [Span]) -> List<Chord> {
  claim every chord in result { is_triad_over(chord, bass, notes) }
  claim every middle in notes {
    every top in notes {
      if is_triad(Chord { bass, middle, top }) { result.has(Chord { bass, middle, top }) }
    }
  }

  notes
    .flat_map(middle => notes.map(top => Chord { bass, middle, top }))
    .filter(chord => bass.length() > chord.middle.length() > chord.top.length())
}

fn one_of_each_length(notes: [Span]) -> List<Span> {
  claim every kept in result { notes.has(kept) }
  claim every note in notes { has_length_of(note, result) }
  claim is_longest_first(result)

  var kept = List<Span>()
  for note in notes {
    invariant every j in 0..kept.size {
      every i in 0..j { kept[i].length() != kept[j].length() }
    }

    if not kept.any(other => other.length() == note.length()) { kept.push(note) }
  }

  kept.sort_by(note => -note.length())
  kept
}
