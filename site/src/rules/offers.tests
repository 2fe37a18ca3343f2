import ./chords { notes_with, ranked_triads }
import ./naming { chord_name }
import ./presets { preset }
import ./strings { Length, notes_of }
import ./village { Hill, Village }

fn offered(notes: [Span]) -> List<(Text, List<Length>)> {
  named_chords(notes).map(chord => (chord.name() else panic("it has no name"), chord.lengths()))
}

test "each ready-built village offers its named chords, and a bare hill has none" {
  expect offered(notes_of(preset(:saddle)))
    == [("A minor", [15, 9, 3]), ("C major", [15, 5, 3]), ("E minor", [20, 8, 6])]
  expect offered(notes_of(preset(:knoll)))
    == [("C major", [15, 10, 6]), ("E minor", [10, 6, 4]), ("A minor", [18, 15, 6])]
  expect offered(notes_of(preset(:slope))) == [("E minor", [5, 4, 3])]
  expect offered(notes_of(Village(each(Hill.saddle, :knoll, :slope)))).is_empty()
}

// Few lengths belong to a named chord, so the test picks among those that do.
const tuneful: List<Length> = [1, 2, 3, 4, 5, 6, 8, 9, 10, 12, 15, 16, 18, 20, 24, 25, 30]

test "the named chords are those that a search of every triad finds" (picks: List<u8>) {
  lengths = picks.map(pick => tuneful[Int(pick) % tuneful.size])
  var expected = List<(Text, List<Length>)>()
  for (_, a, b, c) in ranked_triads(tuneful.filter(length => lengths.has(length))) {
    name = chord_name([-a, -b, -c]) else continue
    if expected.all(other => other.0 != name) { expected.push((name, [-a, -b, -c])) }
  }

  expect offered(notes_with(lengths)) == expected
}
