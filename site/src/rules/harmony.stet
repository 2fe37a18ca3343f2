// How a length sounds, alone and beside another.
import ./strings { Length, Span }

// Every string has the same tension, so its length alone sets its pitch. With this tuning, a length
// of 9 is the A at 220 Hz, and the longest string is a cello's lowest C.
pub const unit_hertz = 1980

// Lengths are simply related if their ratio needs no number above this one.
const largest_simple_term = 6

const note_letters: List<Text> = ["C", "C♯", "D", "E♭", "E", "F", "F♯", "G", "A♭", "A", "B♭", "B"]

pub fn hertz(length: Length) -> F64 { F64(unit_hertz) / F64(length) }

// The nearest key of a piano, counted in semitones from C0.
fn nearest_key(length: Length) -> Int {
  (57.0 + 12.0 * (hertz(length) / 440.0).log2()).round().to_int() else panic("a pitch is finite")
}

pub fn note_letter(length: Length) -> Text { note_letters[nearest_key(length) % 12] }
pub fn note_name(length: Length) -> Text { "{note_letter(length)}{nearest_key(length) / 12}" }

// The lengths as a ratio in lowest terms, such as "6:4:3".
pub fn ratio(lengths: [Length]) -> Text {
  var unit = 0
  for length in lengths { unit = unit.gcd(length) }
  lengths.map(length => "{length / unit}").join(":")
}

// The sum of the ratio's lowest terms. So an octave, 2:1, is simpler than a fifth, 3:2.
pub fn complexity(a: Length, b: Length) -> Int { (a + b) / a.gcd(b) }

pub fn are_simply_related(a: Length, b: Length) -> Bool {
  max(a, b) / a.gcd(b) <= largest_simple_term
}

// The lengths are as p is to q.
spec fn are_as(a: Length, b: Length, p: Length, q: Length) -> Bool { a * q == b * p }

// These say what the two functions above mean, with no gcd or division. Lowest terms are never
// larger than the lengths themselves, so they're Lengths too.
pub proof fn scores_lowest_terms(a: Length, b: Length) {
  claim any p: Length {
    any q: Length { are_as(a, b, p, q) and complexity(a, b) == p + q }
  }

  claim every p: Length {
    every q: Length {
      if are_as(a, b, p, q) { complexity(a, b) <= p + q }
    }
  }

  claim are_simply_related(a, b) == any p in 1..=6 {
    any q in 1..=6 { are_as(a, b, p, q) }
  }

  unit = a.gcd(b)
  prove are_as(a, b, a / unit, b / unit)
  prove every p: Length {
    every q: Length {
      if are_as(a, b, p, q) { a / unit <= p and b / unit <= q }
    }
  } by {
    no_terms_are_lower(a, b, p, q)
  }
}

// If p doesn't divide a, the remainders are lower terms of the same ratio, as in Euclid's method.
proof fn no_terms_are_lower(a: Length, b: Length, p: Length, q: Length) {
  require are_as(a, b, p, q)
  claim a / a.gcd(b) <= p and b / a.gcd(b) <= q
  decreases p

  times = a / p
  if a % p == 0 {
    prove a == times * p and b == times * q
    prove a % times == 0 and b % times == 0

    // A common divisor is no larger than the greatest.
    prove times <= a.gcd(b)
  } else {
    prove 0 < b - times * q < q
    no_terms_are_lower(a, b, a % p, b - times * q)
  }
}

// The other notes that ring when one is sounded.
pub fn in_sympathy(notes: [Span], sounded: Span) -> List<Span> {
  claim every note in result { notes.has(note) }
  claim every note in notes {
    result.has(note) == (note != sounded and are_simply_related(note.length(), sounded.length()))
  }

  notes.filter(note => note != sounded and are_simply_related(note.length(), sounded.length()))
}

// What the evening air plays over a chord. It rises and falls through the other notes that are
// simply related to most of the chord.
pub fn descant(notes: [Span], chord: [Span]) -> List<Span> {
  claim every note in result { can_accompany(note, notes, chord) }
  claim result.size == if notes.any(note => can_accompany(note, notes, chord)) { 6 } else { 0 }

  // It rises through the lowest four, or all that there are, and comes down the way it went up.
  spec rising = scale_over(notes, chord)
  claim every step in 0..min(rising.size, 4) { result[step] == rising[step] }
  claim result.is_empty() or (result[4] == result[2] and result[5] == result[1])

  scale = scale_over(notes, chord)
  if scale.is_empty() { return [] }
  [0, 1, 2, 3, 2, 1].map(step => scale[step % scale.size])
}

// All the notes that can accompany the chord, from the lowest up.
fn scale_over(notes: [Span], chord: [Span]) -> List<Span> {
  claim is_permutation(result, notes.filter(note => can_accompany(note, notes, chord)))
  claim every i in 1..result.size { result[i - 1].length() >= result[i].length() }

  notes.filter(note => not chord.has(note) and suits(note, chord)).sorted_by(note => -note.length())
}

spec fn can_accompany(note: Span, notes: [Span], chord: [Span]) -> Bool {
  related = chord.count(other => are_simply_related(note.length(), other.length()))
  notes.has(note) and not chord.has(note) and related > chord.size - related
}

fn suits(note: Span, chord: [Span]) -> Bool {
  2 * chord.count(other => are_simply_related(note.length(), other.length())) > chord.size
}
