// The named chords that the song's panel offers.
import ./chords {
  Chord, has_length_of, is_better, is_made_of, is_triad, is_triad_over, one_of_each_length,
  triads_over,
}
import ./strings { Span }

// Each named chord that the notes can make, once, on its simplest lengths. The simplest is first.
pub fn named_chords(notes: [Span]) -> List<Chord> {
  claim every chord in result { is_named_triad(chord, notes) }
  claim is_one_of_each_name(result)
  claim every rival: Chord {
    if is_named_triad(rival, notes) { has_as_good(rival, result) }
  }

  choices = one_of_each_length(notes)
  simplest = simplest_of_each_name(named_triads(choices))
  prove every rival: Chord {
    if is_named_triad(rival, notes) { has_as_good(rival, simplest) }
  } by {
    if is_named_triad(rival, notes) { twin_is_as_good(rival, choices, simplest) }
  }

  simplest
}

spec fn is_named_triad(chord: Chord, notes: [Span]) -> Bool {
  is_triad(chord) and is_made_of(chord, notes) and chord.name() is not none
}

// Each has a name of its own, and is better than those that follow it.
spec fn is_one_of_each_name(chords: [Chord]) -> Bool {
  every j in 0..chords.size {
    every i in 0..j {
      chords[i].name() != chords[j].name() and is_better(chords[i], chords[j])
    }
  }
}

spec fn has_as_good(rival: Chord, chords: [Chord]) -> Bool {
  any chord in chords { chord.name() == rival.name() and not is_better(rival, chord) }
}

proof fn twin_is_as_good(rival: Chord, choices: [Span], chords: [Chord]) {
  require is_triad(rival) and rival.name() is not none
  require has_length_of(rival.bass, choices)
    and has_length_of(rival.middle, choices)
    and has_length_of(rival.top, choices)
  require every twin: Chord {
    if is_named_triad(twin, choices) { has_as_good(twin, chords) }
  }

  claim has_as_good(rival, chords)

  twin = Chord {
    bass: choices.first_where(note => note.length() == rival.bass.length()) else rival.bass,
    middle: choices.first_where(note => note.length() == rival.middle.length()) else rival.middle,
    top: choices.first_where(note => note.length() == rival.top.length()) else rival.top,
  }

  prove twin.name() == rival.name()
  prove is_named_triad(twin, choices)
}

fn named_triads(notes: [Span]) -> List<Chord> {
  claim every chord in result { is_named_triad(chord, notes) }
  claim every chord: Chord {
    if is_named_triad(chord, notes) { result.has(chord) }
  }

  var named = List<Chord>()
  for place, bass in notes {
    invariant every chord: Chord {
      if is_named_triad(chord, notes) and notes[..place].has(chord.bass) { named.has(chord) }
    }

    named.append(named_triads_over(bass, notes))
  }

  named
}

fn named_triads_over(bass: Span, notes: [Span]) -> List<Chord> {
  claim every chord in result {
    is_triad_over(chord, bass, notes) and chord.name() is not none
  }

  claim every chord: Chord {
    if is_triad_over(chord, bass, notes) and chord.name() is not none { result.has(chord) }
  }

  triads = triads_over(bass, notes)
  prove every chord: Chord {
    if is_triad_over(chord, bass, notes) { triads.has(chord) }
  }

  triads.filter(chord => chord.name() is not none)
}

fn simplest_of_each_name(chords: [Chord]) -> List<Chord> {
  claim every chord in result { chords.has(chord) }
  claim is_one_of_each_name(result)
  claim every rival in chords { has_as_good(rival, result) }

  ranked = chords.sorted_by(chord => chord.rank())
  var kept = List<Chord>()
  for place, chord in ranked {
    invariant every other in kept { ranked[..place].has(other) }
    invariant is_one_of_each_name(kept)
    invariant every rival in ranked[..place] { has_as_good(rival, kept) }

    if not kept.any(other => other.name() == chord.name()) { kept.push(chord) }
  }

  kept
}
