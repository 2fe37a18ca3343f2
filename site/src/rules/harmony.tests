expect hertz(9) == 220.0 and hertz(18) == 110.0

test "long strings are low, and short ones are high" {
  lengths: List<Length> = [30, 24, 20, 15, 12, 9, 8, 7, 1]
  expect lengths.map(note_name).join(" ") == "C2 E2 G2 C3 E3 A3 B3 C♯4 B6"
}

test "a ratio is judged in its lowest terms" {
  expect ratio([24, 16, 12]) == "6:4:3"
  expect (complexity(8, 8), complexity(24, 12), complexity(8, 12), complexity(7, 12))
    == (2, 3, 5, 19)
}

test "a twin, a fifth and a third ring in sympathy, but 12:7 and 12:1 don't" {
  lengths: List<Length> = [12, 12, 8, 7, 10, 1]
  var notes = List<Span>()
  for row, right in lengths { notes.push(Span { row, left: 0, right }) }
  expect in_sympathy(notes, notes[0]) == [notes[1], notes[2], notes[4]]
}

test "all 900 pairs of lengths agree with a search for their smallest ratio" {
  for a in 1..=30 {
    for b in 1..=30 {
      var p = 1
      while b * p % a != 0 { p += 1 }
      q = b * p / a
      expect complexity(a, b) == p + q
      expect are_simply_related(a, b) == (p <= 6 and q <= 6)
    }
  }
}

fn descant_over_12_8_6(others: [Length]) -> List<Length> {
  chord: List<Length> = [12, 8, 6]
  var notes = List<Span>()
  for row, right in chord + others { notes.push(Span { row, left: 0, right }) }
  descant(notes, notes[..3]).map(note => note.length())
}

// 7 is related to none of the chord, and 1 only to its 6.
test "the descant rises and falls through the lowest four notes that suit the chord" {
  expect descant_over_12_8_6([3, 7, 24, 2, 1, 4, 9]) == [24, 9, 4, 3, 4, 9]
  expect descant_over_12_8_6([4, 9]) == [9, 4, 9, 4, 9, 4]
  expect descant_over_12_8_6([7, 1]) == []
}
