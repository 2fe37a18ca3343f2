// How the villagers choose the evening's chords.
import ./chords {
  Chord, has_length_of, is_better, is_longest_first, is_made_of, is_triad, is_triad_over,
  one_of_each_length, triads_over,
}
import ./strings { Span, is_real_note, notes_of }
import ./village { Village }

const chords_in_a_concert = 6

pub fn concert_in(village: Village) -> List<Chord> {
  // Nobody is ever sent to bow thin air.
  claim every chord in result {
    every note in chord.notes() { is_real_note(village, note) }
  }

  // So all that's claimed of `choose_chords` holds of the whole village.
  claim result == choose_chords(notes_of(village))

  choose_chords(notes_of(village))
}

// The evening's chords, simplest first. The villagers find the simplest chord over each bass, and
// keep the best of those. So the bass moves, and the music has somewhere to go.
fn choose_chords(notes: [Span]) -> List<Chord> {
  claim every chord in result { is_made_of(chord, notes) }
  claim result.is_empty() == notes.is_empty()
  claim every chord in result { is_best_over(chord, chord.bass, notes) }
  claim is_in_order(result)

  // A bass that has a triad is left out only if six others have better ones.
  claim result.size <= 6
  claim every bass in notes {
    has_no_triad(bass, notes)
      or has_chord_over(bass, result)
      or (result.size == 6 and every chord in result { is_best_over(chord, bass, notes) })
  }

  // With no triad to play, there's one duet or solo, which has every length.
  claim every chord in result {
    is_triad(chord)
      or (result.size == 1 and every note in notes { has_length_of(note, chord.notes()) })
  }

  // The concert opens with the simplest triad of all.
  claim result.is_empty() or every bass in notes { is_best_over(result[0], bass, notes) }

  choices = one_of_each_length(notes)
  var triads = simplest_over_each(choices)
  if triads.is_empty() {
    bass = choices.first() else return []
    top = choices[choices.size - 1]
    return [Chord { bass, middle: top, top }]
  }

  prove every chord in triads { is_best_over(chord, chord.bass, notes) } by {
    twins_change_nothing(chord, choices, notes)
  }

  // The chords that are cut come after all those that are kept.
  spec all = triads
  triads.truncate(chords_in_a_concert)
  prove every bass in notes {
    if not has_no_triad(bass, notes) {
      is_best_over(triads[0], bass, notes)
        and (has_chord_over(bass, triads)
          or (triads.size == 6 and every chord in triads { is_best_over(chord, bass, notes) }))
    }
  } by {
    earlier_chords_are_better(all, bass, notes)
  }

  triads
}

fn simplest_over_each(notes: [Span]) -> List<Chord> {
  proved require is_longest_first(notes)
  claim every chord in result { is_triad(chord) and is_made_of(chord, notes) }
  claim every chord in result { is_best_over(chord, chord.bass, notes) }
  claim is_in_order(result)
  claim every bass in notes { has_no_triad(bass, notes) or has_chord_over(bass, result) }

  var triads = List<Chord>()
  for i, bass in notes {
    invariant every done in notes[..i] { has_no_triad(done, notes) or has_chord_over(done, triads) }
    invariant every chord in triads {
      every later in notes[i..] { chord.bass.length() > later.length() }
    }

    invariant every k in 0..triads.size {
      every j in 0..k { triads[j].bass.length() != triads[k].bass.length() }
    }

    if simplest_over(bass, notes) is some(chord) { triads.push(chord) }
  }

  triads.sort_by(chord => chord.rank())
  triads
}

fn simplest_over(bass: Span, notes: [Span]) -> Chord? {
  claim if result is some(chord) {
    is_triad_over(chord, bass, notes) and is_best_over(chord, bass, notes)
  } else {
    has_no_triad(bass, notes)
  }

  triads_over(bass, notes).min_by(chord => chord.rank())
}

// Each has a bass of its own, and is better than those that follow it.
spec fn is_in_order(chords: [Chord]) -> Bool {
  every j in 0..chords.size {
    every i in 0..j {
      is_better(chords[i], chords[j]) and chords[i].bass.length() != chords[j].bass.length()
    }
  }
}

spec fn has_chord_over(bass: Span, chords: [Chord]) -> Bool {
  any chord in chords { chord.bass.length() == bass.length() }
}

spec fn has_no_triad(bass: Span, notes: [Span]) -> Bool {
  every middle in notes {
    every top in notes { not is_triad(Chord { bass, middle, top }) }
  }
}

// If the notes can make a triad over this bass, the chord is a triad and none of those is better.
spec fn is_best_over(chord: Chord, bass: Span, notes: [Span]) -> Bool {
  every middle in notes {
    every top in notes {
      rival = Chord { bass, middle, top }
      if is_triad(rival) { is_triad(chord) and not is_better(rival, chord) }
    }
  }
}

proof fn twins_change_nothing(chord: Chord, choices: [Span], notes: [Span]) {
  require every note in notes { has_length_of(note, choices) }
  require is_best_over(chord, chord.bass, choices)
  claim is_best_over(chord, chord.bass, notes)
}

// The chords that come before a bass's own are better than every triad over it.
proof fn earlier_chords_are_better(chords: [Chord], bass: Span, notes: [Span]) {
  require is_in_order(chords)
  require every chord in chords { is_triad(chord) and is_best_over(chord, chord.bass, notes) }
  claim every j in 0..chords.size {
    every i in 0..=j {
      if chords[j].bass.length() == bass.length() { is_best_over(chords[i], bass, notes) }
    }
  }
}
