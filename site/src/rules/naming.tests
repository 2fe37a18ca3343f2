// These are all the named chords whose lengths fit on the hill, with every octave of each note.
const known: List<(Text, List<List<Length>>)> = [
  ("C major", [[15, 30], [3, 6, 12, 24], [5, 10, 20]]),
  ("E minor", [[3, 6, 12, 24], [5, 10, 20], [1, 2, 4, 8, 16]]),
  ("A minor", [[9, 18], [15, 30], [3, 6, 12, 24]]),
  ("C minor", [[15, 30], [25], [5, 10, 20]]),
]

test "of all the chords that there are, just the exact major and minor ones are named" {
  bass: Length = each(3..=30)
  for middle in 2..bass {
    for top in 1..middle {
      chord: List<Length> = [bass, middle, top]
      found = known.first_where(((_, notes)) => notes.all(note => note.any(n => chord.has(n))))
      expect chord_name(chord) == found.map(entry => copy entry.0)
    }
  }
}

test "a rest, a solo and a duet have no name" {
  expect chord_name([]) is none and chord_name([15]) is none and chord_name([15, 10]) is none
}
