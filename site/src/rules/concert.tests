import ./chords { notes_with, ranked_triads }
import ./harmony { note_name }
import ./strings { Length }

fn chosen(lengths: [Length]) -> List<List<Length>> {
  choose_chords(notes_with(lengths)).map(chord => chord.lengths())
}

test "a village with too few lengths plays nothing, a solo or a duet" {
  expect chosen([]) == []
  expect chosen([7, 7, 7]) == [[7]]
  expect chosen([4, 12, 4]) == [[12, 4]]
}

// Over 12, the ratio 3:2:1 scores 5 + 4 + 3. Over 8, 4:3:2 scores 7 + 3 + 5. Over 7, there's only
// 7:6:4, which scores 13 + 11 + 5.
test "each bass gets its simplest chord, and the simplest of those comes first" {
  expect chosen([7, 4, 12, 6, 8]) == [[12, 8, 4], [8, 6, 4], [7, 6, 4]]
}

test "the chords that the help suggests are E minor and C major" {
  minor_and_major = chosen([4, 5, 6]) + chosen([10, 12, 15])
  expect minor_and_major.map(chord => chord.map(note_name).join(" ")) == ["E4 G4 B4", "C3 E3 G3"]
}

test "a full concert leaves out the roughest basses" {
  expect chosen([29, 23, 1, 2, 3, 4, 6, 8, 12, 16]).map(chord => chord[0]).sorted()
    == [3, 4, 6, 8, 12, 16]
}

// 12:8:4, 12:6:4 and 6:4:2 all score 12.
test "of two chords that are equally simple, the one with the longer notes wins" {
  expect chosen([4, 6, 8, 12])[0] == [12, 8, 4]
  expect chosen([2, 4, 6, 12]) == [[12, 6, 4], [6, 4, 2]]
}

// This goes down the triads in order, skipping a bass that it has had.
fn slow_concert(lengths: [Length]) -> List<(Int, List<Length>)> {
  var concert = List<(Int, List<Length>)>(), basses = Set<Int>()
  for (score, a, b, c) in ranked_triads(lengths) {
    if not basses.has(a) and concert.size < 6 { concert.push((score, [-a, -b, -c])) }
    basses.add(a)
  }

  concert
}

test "the concert is the one that a search of every triad finds" (lengths: List<Length>) {
  triads = choose_chords(notes_with(lengths)).filter(chord => chord.notes().size == 3)
  expect triads.map(chord => (chord.complexity(), chord.lengths())) == slow_concert(lengths)
}
