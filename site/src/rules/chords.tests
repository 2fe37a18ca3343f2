// Helpers for the tests of the concert and the offers.

pub fn notes_with(lengths: [Length]) -> List<Span> {
  List.filled_by(lengths.size, i => Span { row: i % 15, left: 0, right: lengths[i] })
}

// Every triad's score, and then its lengths negated, so that sorting puts the best first.
pub fn ranked_triads(lengths: [Length]) -> List<(Int, Int, Int, Int)> {
  var scored = List<(Int, Int, Int, Int)>()
  for a in lengths {
    for b in lengths.filter(b => b < a) {
      for c in lengths.filter(c => c < b) {
        scored.push((complexity(a, b) + complexity(b, c) + complexity(c, a), -a, -b, -c))
      }
    }
  }

  scored.sorted()
}
